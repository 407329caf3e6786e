// How far off a goal is. That's a length and not a time, so slow ice makes no difference to it.
part of route

// Some chain of clear steps leads to the goal in this many half cells, or fewer. A diagonal step is
// a cell and a half. This knows nothing of the search.
pub spec fn has_short_route(sea: Sea, from: Cell, goal: Cell, halves: Int) -> Bool {
  decreases halves

  if halves < 2 { return halves >= 0 and from == goal }
  from == goal or any next: Cell {
    length = if next.x == from.x or next.y == from.y { 2 } else { 3 }
    next != from
      and is_clear_step(sea, from, next)
      and length <= halves
      and has_short_route(sea, next, goal, halves - length)
  }
}

// She's at the goal, or her first step can bring her within this many cells of it.
pub spec fn is_in_reach(sea: Sea, from: Cell, goal: Cell, cells: Int) -> Bool {
  from == goal or any next: Cell {
    next != from and is_clear_step(sea, from, next) and has_short_route(sea, next, goal, 2 * cells)
  }
}
