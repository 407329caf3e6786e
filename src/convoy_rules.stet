// What a tick of the convoy may do to each ship, and what it has to. Convoy.tick claims all of it.
part of convoy

// A ship stays where she is, or takes one step through water that she can pass.
spec fn moves_fairly(sea: Sea, before: Freighter, after: Freighter) -> Bool {
  after.cell == before.cell
    or before.order != :hold and route.is_clear_step(sea, before.cell, after.cell)
}

spec fn keeps_order(before: Freighter, after: Freighter) -> Bool {
  after.order == before.order and after.strain == before.strain
}

// No two freighters at sea share a cell.
spec fn are_apart(ships: [Freighter]) -> Bool {
  every i in 0..ships.size {
    every j in 0..i {
      if ships[i].is_at_sea() and ships[j].is_at_sea() { ships[i].cell != ships[j].cell }
    }
  }
}

// A countdown starts with at least 20 seconds more than the icebreaker's trip back, and loses one
// tick at a time. A ship is only crushed at the end of one, and never with open water beside her.
spec fn is_warned_fairly(sea: Sea, leader: Cell, before: Freighter, after: Freighter) -> Bool {
  match (before.activity, after.activity) {
    (:crushed, _) => after.activity is :crushed
    (:beset(was), :beset(now)) =>
      now.ticks_left == was.ticks_left - 1 and is_shut_in(sea, before.cell)
    (:beset(was), :crushed) => was.ticks_left == 1 and is_shut_in(sea, before.cell)
    (_, :beset(now)) => now.ticks_left
        >= 20 * ticks.per_second + peril.trip_ticks(sea, leader, before.cell)
      and is_shut_in(sea, before.cell)
    (_, :crushed) => false
    else => true
  }
}

// A ship is only counted as delivered at the harbor, and then she stays as she was. No cargo is
// gained on the way, and none is lost unless she's beset.
spec fn is_counted_fairly(harbor: Cell, before: Freighter, after: Freighter) -> Bool {
  if before.activity is :delivered { return after == before }
  (after.activity is not :delivered or after.cell == harbor)
    and (after.cargo == before.cargo or after.cargo < before.cargo and before.activity is :beset(_))
}

// Her first step can bring her within 20 cells of the harbor, whatever passable water she crosses.
pub spec fn has_route_home(sea: Sea, cell: Cell, harbor: Cell) -> Bool {
  route.is_in_reach(sea, cell, harbor, 20)
}

// With no route to the icebreaker, and none home, a ship stays where she is and calls for help, or
// shows a countdown if she's shut in. With either route, she does neither.
spec fn signals_truly(
  sea: Sea,
  leader: Cell,
  harbor: Cell,
  before: Freighter,
  after: Freighter,
) -> Bool {
  if not before.is_at_sea() { return after == before }
  if before.cell == harbor { return after.activity is :delivered }
  if route.has_route(sea, before.cell, leader) or has_route_home(sea, before.cell, harbor) {
    return after.activity is :under_way | :waiting | :behind(_)
  }

  if is_shut_in(sea, before.cell) { return after.activity is :beset(_) | :crushed }
  after.activity is :calling and after.cell == before.cell
}

// A ship with a way open is under way along it, unless she's told to hold, or she's following the
// icebreaker and is within two cells of her, or another ship is in the next cell. Ships take their
// turns in order. With no way open, she signals. She only takes another step than the quickest if
// there's a ship for her to go round. Even then it starts a route that's just as quick, unless
// she's in tow or a holding ship lies on such a route.
spec fn keeps_going(
  sea: Sea,
  to_leader: Routes,
  to_harbor: Routes,
  leader: Cell,
  harbor: Cell,
  before: Convoy,
  after: [Freighter],
  i: Int,
) -> Bool {
  (was, now) = (before.ships[i], after[i])
  if not was.is_at_sea() or now.activity is :delivered { return true }
  way_home = to_harbor.way(sea, was.cell)
  way = if way_home is :closed { to_leader.way(sea, was.cell) } else { way_home }
  if way is :closed { return now.activity is :calling | :beset(_) | :crushed }
  :open(step, total) = way else return was.cell == leader
  goal = if way_home is :closed { leader } else { harbor }
  others = after[..i] + before.ships[i + 1..]
  was.order == :hold
    or way_home is :closed and route.distance(was.cell, leader) <= 2
    or tries_step(others, was, now, step.to)
    or may_go_round(was, others) and any next: Cell {
      next != was.cell
        and route.is_clear_step(sea, was.cell, next)
        and tries_step(others, was, now, next)
        and (was.order == :tow
          or has_holder_on_route(sea, others, was.cell, goal, total)
          or route.starts_route(sea, was.cell, next, goal, total))
    }
}

spec fn may_go_round(ship: Freighter, others: [Freighter]) -> Bool {
  ship.order == :tow or any other in others { other.is_at_sea() and other.order == :hold }
}

// A holding ship lies on some route of `ticks` or fewer.
spec fn has_holder_on_route(
  sea: Sea,
  ships: [Freighter],
  from: Cell,
  goal: Cell,
  ticks: Int,
) -> Bool {
  any timetable: route.Timetable {
    route.is_timely(sea, timetable, from, goal, ticks) and meets_holder(timetable, ships)
  }
}

spec fn meets_holder(timetable: route.Timetable, ships: [Freighter]) -> Bool {
  any ship in ships { ship.is_holding() and timetable.cells.has(ship.cell) }
}

spec fn tries_step(others: [Freighter], before: Freighter, after: Freighter, next: Cell) -> Bool {
  is_taken(others, next) or after.activity is :under_way and advances(before, after, next)
}

// She stays where she is or enters the next cell, with the same order and cargo, and doesn't call.
spec fn only_sails(before: Freighter, after: Freighter, next: Cell) -> Bool {
  keeps_order(before, after)
    and after.cargo == before.cargo
    and after.activity is :under_way | :waiting | :behind(_)
    and (after.cell == before.cell or after.cell == next)
}

spec fn is_taken(ships: [Freighter], cell: Cell) -> Bool {
  any ship in ships { ship.is_at_sea() and ship.cell == cell }
}

// She reaches the next cell, or gets a tick nearer to it. No step takes more than 15 ticks.
spec fn advances(before: Freighter, after: Freighter, next: Cell) -> Bool {
  after.cell == next
    or after.cell == before.cell and after.progress == before.progress + 1 and after.progress < 15
}

spec fn is_shut_in(sea: Sea, cell: Cell) -> Bool {
  every side: Cell {
    if (side.x - cell.x).abs() + (side.y - cell.y).abs() == 1 { not route.looks_open(sea, side) }
  }
}

// The rules above that concern just one ship.
spec fn is_fair_turn(
  sea: Sea,
  leader: Cell,
  harbor: Cell,
  before: Freighter,
  after: Freighter,
) -> Bool {
  opaque
  keeps_order(before, after)
    and moves_fairly(sea, before, after)
    and is_warned_fairly(sea, leader, before, after)
    and is_counted_fairly(harbor, before, after)
    and signals_truly(sea, leader, harbor, before, after)
}
