// The strait: its shores and the ice between them.
import ./compass { Compass }
import ./current { Current }
import ./floe { Floe }
import ./grid { Cell, Grid, Vec }
import ./ice { Surface, Thickness }
import ./ticks
import ./weather { Spell }

// Pools, the anchorage where the convoy starts, and the harbor never freeze. Elsewhere the sheet
// grows until it's as thick as that place allows.
pub type Ground = land | pool | anchorage | harbor | freezing(Thickness)

// `floe` is the index of the floe that covers this cell.
data Patch { ground: Ground, thickness: Thickness, floe: Size? = none }

// A warning that a floe is about to cover a cell. `age` is how many ticks it has been shown for.
data Mark { toward: Compass, age: Int }

const warning_ticks = 2 * ticks.per_second

pub type Sea {
  patches: Grid<Patch>,
  pub readonly floes: List<Floe> = [],
  marks: Map<Cell, Mark> = Map(),
}

// The sea starts fully frozen.
pub fn Sea.new(width: Size, height: Size, ground_at: fn(Cell) -> Ground) -> Sea {
  patches = Grid.filled_by(width, height, cell => {
    ground = ground_at(cell)
    Patch { ground, thickness: if ground is :freezing(limit) { limit } else { 0 } }
  })

  Sea { patches }
}

pub fn Sea.width(self) -> Size { @patches.width }

pub fn Sea.height(self) -> Size { @patches.height }

// Everything beyond the chart is land.
pub fn Sea.ground(self, cell: Cell) -> Ground {
  if @patches.has(cell) { @patches.at(cell).ground } else { :land }
}

pub fn Sea.surface(self, cell: Cell) -> Surface {
  // This ties the claims about floes and the sheet to what's drawn, and to what the ships meet.
  claim (result is :land) == (@ground(cell) is :land)
  claim if result is not :land {
    if @has_floe_at(cell) {
      result is :floe | :old_floe
    } else {
      (result is :water | :slush) == (@sheet(cell) < ice.skin_from)
        and (result is :skin) == (ice.skin_from <= @sheet(cell) < ice.thin_from)
        and (result is :thin | :pack) == (@sheet(cell) >= ice.thin_from)
    }
  }

  if @ground(cell) is :land { return :land }
  patch = @patches.at(cell)
  if patch.floe is some(index) { @floes[index].surface } else { ice.sheet_surface(patch.thickness) }
}

// The thickness of the sheet, even under a floe.
pub spec fn Sea.sheet(self, cell: Cell) -> Int {
  if @patches.has(cell) { @patches.at(cell).thickness } else { 0 }
}

pub spec fn Sea.has_floe_at(self, cell: Cell) -> Bool {
  @patches.has(cell) and @patches.at(cell).floe is not none
}

spec fn Sea.is_open_at(self, cell: Cell) -> Bool {
  @ground(cell) is not :land and not @has_floe_at(cell) and @sheet(cell) < ice.thin_from
}

// Ships and floes leave nothing thicker than slush behind them, so only freezing closes a channel.
pub spec fn is_no_thicker(before: Sea, after: Sea) -> Bool {
  every cell: Cell {
    left = if before.ground(cell) is :freezing(_) { ice.slush_from } else { 0 }
    after.ground(cell) == before.ground(cell) and after.sheet(cell) <= max(before.sheet(cell), left)
  }
}

// No floe has come over any of the ships.
pub spec fn spares(before: Sea, after: Sea, ships: [Cell]) -> Bool {
  every ship in ships { before.has_floe_at(ship) or not after.has_floe_at(ship) }
}

// How many ticks the cell's mark has been shown for, or 0 if it shows none.
spec fn Sea.marked_ticks(self, cell: Cell) -> Int {
  if @threat(cell) is none { 0 } else { age(@marks, cell) }
}

// No floe has come over open water that hadn't been marked for two seconds.
spec fn warns_first(before: Sea, after: Sea) -> Bool {
  every cell: Cell {
    if before.is_open_at(cell) and after.has_floe_at(cell) {
      before.marked_ticks(cell) >= 2 * ticks.per_second
    }
  }
}

// A mark gains one tick of age at most. It starts again if it was missing or pointed another way,
// and it's never under a ship, which would hide it.
pub spec fn ages_truly(before: Sea, after: Sea, ships: [Cell]) -> Bool {
  every cell, mark in after.marks {
    not ships.has(cell)
      and (mark.age <= 1
        or before.threat(cell) == some(mark.toward) and mark.age == before.marked_ticks(cell) + 1)
  }
}

// Breaks up the sheet around `position`.
pub fn Sea.cut(edit self, position: Vec, radius: F64) {
  claim is_no_thicker(old self, self)

  for cell in grid.cells_within(position, radius) {
    if @patches.has(cell) { @patches.at(cell).thickness = 0 }
  }
}

// Thickens the sheet by one tick. It grows faster just downwind of solid ice, so a crosswind
// narrows a channel from one side.
pub fn Sea.freeze(edit self, spell: Spell) {
  // In any weather, it takes two seconds to grow through the thicknesses that show as closing.
  claim every cell: Cell {
    2 * ticks.per_second * (@sheet(cell) - (old self).sheet(cell)) <= ice.thin_from - ice.skin_from
  }

  // Pools never freeze, and floes don't grow.
  claim every cell: Cell {
    @ground(cell) == (old self).ground(cell)
      and @has_floe_at(cell) == (old self).has_floe_at(cell)
      and (@ground(cell) is :freezing(_) or @sheet(cell) == (old self).sheet(cell))
  }

  for y in 0..@height() {
    for x in 0..@width() {
      // Each cell grows only once, which is why the limit holds for the whole tick.
      invariant is_frozen_up_to(old self, self, x, y)

      cell = Cell { x, y }
      Patch { ground: :freezing(limit), thickness, .. } = @patches.at(cell) else continue
      if thickness == limit { continue }

      is_pressed = @surface(cell.minus(spell.toward.step)).is_solid_ice
      growth = spell.freezing() + if is_pressed { spell.force.closing } else { 0 }
      @patches.at(cell).thickness = min(thickness + growth, limit)
    }
  }
}

// The sheet can grow by this much in a tick, and still show as closing for the whole of a warning.
const max_growth = (ice.thin_from - ice.skin_from) / warning_ticks

// The cells before this column of this row have had their tick's growth, and the rest are as they
// were.
spec fn is_frozen_up_to(before: Sea, after: Sea, x: Int, y: Int) -> Bool {
  after.width() == before.width() and after.height() == before.height() and every cell: Cell {
    if before.patches.has(cell) {
      (was, now) = (before.patches.at(cell), after.patches.at(cell))
      is_done = cell.y < y or cell.y == y and cell.x < x
      now.ground == was.ground
        and now.floe == was.floe
        and (now.thickness == was.thickness
          or is_done and was.ground is :freezing(_) and now.thickness <= was.thickness + max_growth)
    }
  }
}

// Floes stay out of the anchorage and the harbor, which are sheltered.
fn Sea.admits_floes(self, cell: Cell) -> Bool { @ground(cell) is :pool | :freezing(_) }

// Adds the floe, unless there's no room for it.
pub fn Sea.add_floe(edit self, take added: Floe) {
  claim is_no_thicker(old self, self)

  if added.cells.all(cell => @admits_floes(cell) and @patches.at(cell).floe is none) {
    @floes.push(added)
    @cover(@floes.size - 1)
  }
}

fn Sea.cover(edit self, index: Size) {
  claim is_no_thicker(old self, self)
  claim every cell: Cell {
    if @has_floe_at(cell) {
      (old self).has_floe_at(cell) or @floes[index].cells.has(cell)
    }
  }

  for cell in @floes[index].cells { @patches.at(cell).floe = index }
}

// A floe grinds up the sheet that it crosses, so it leaves a lead of slush.
fn Sea.uncover(edit self, index: Size) {
  claim is_no_thicker(old self, self)
  claim every cell: Cell {
    if @has_floe_at(cell) { (old self).has_floe_at(cell) }
  }

  for cell in @floes[index].cells {
    edit patch = @patches.at(cell)
    patch.floe = none
    patch.thickness = if patch.ground is :freezing(_) { ice.slush_from } else { 0 }
  }
}

// Moves the floes by one tick, and marks the open water that they're about to take. `ships` are the
// cells that they mustn't run over.
pub fn Sea.drift(edit self, spell: Spell, current: Current, ships: [Cell]) {
  claim spares(old self, self, ships)
  claim is_no_thicker(old self, self)
  claim warns_first(old self, self)
  claim ages_truly(old self, self, ships)

  // A mark only lasts if it was showing, and its floe renews it.
  var shown = replace(edit @marks, Map())
  shown.retain((cell, _) => @surface(cell).is_open)
  prove every cell, mark in shown {
    (old self).threat(cell) == some(mark.toward) and (old self).marked_ticks(cell) == mark.age
  }

  for index in 0..@floes.size {
    invariant spares(old self, self, ships) and is_no_thicker(old self, self)
    invariant every cell: Cell {
      not (old self).is_open_at(cell) or @is_open_at(cell) or age(shown, cell) >= warning_ticks
    }

    invariant every cell, mark in @marks { not ships.has(cell) and is_renewed(shown, cell, mark) }

    edit drifting = @floes[index]
    drifting.push(spell.toward.bearing(), spell.force.drift, current.at(drifting.center()))
    drifting.plan()
    if @find_way(index, ships) is some(toward) { @advance(index, toward, shown) }
  }
}

// Drops each of a floe's steps that's blocked, and returns the way that the rest lead, if any.
fn Sea.find_way(edit self, index: Size, ships: [Cell]) -> Compass? {
  claim only_jostles(old self, self)
  claim if result is some(toward) { is_clear_of(ships, @floes[index].cells, toward.step) }

  var offset = Cell { x: 0, y: 0 }
  for step in replace(edit @floes[index].steps, []) {
    invariant offset == (Cell { x: 0, y: 0 }) or is_clear_of(ships, @floes[index].cells, offset)

    if @runs_into_something(index, offset.plus(step), ships) { continue }
    offset = offset.plus(step)
    @floes[index].steps.push(step)
  }

  Compass.all.first_where(point => point.step == offset)
}

// Says whether a floe is blocked at this offset. If it's by another floe, the two collide.
fn Sea.runs_into_something(edit self, index: Size, offset: Cell, ships: [Cell]) -> Bool {
  claim only_jostles(old self, self)
  claim result or is_clear_of(ships, @floes[index].cells, offset)

  for cell in @floes[index].cells_at(offset) {
    if not @admits_floes(cell) or ships.has(cell) { return true }
    if @patches.at(cell).floe is some(other) and other != index {
      @floes.edit_two(index, other, (a, b) => floe.collide(edit a, edit b))
      return true
    }
  }

  false
}

// Floes may have changed course, but nothing has moved.
spec fn only_jostles(before: Sea, after: Sea) -> Bool {
  identical(after, Sea { ..before, floes: after.floes })
    and after.floes.size == before.floes.size
    and every i in 0..after.floes.size { after.floes[i].cells == before.floes[i].cells }
}

spec fn is_clear_of(ships: [Cell], cells: [Cell], offset: Cell) -> Bool {
  every cell in cells { not ships.has(cell.plus(offset)) }
}

// Moves a floe by one cell, if all the open water that it would cover has had its warning. Until
// then, it marks that water. `shown` has the last tick's marks.
fn Sea.advance(edit self, index: Size, toward: Compass, shown: Map<Cell, Mark>) {
  claim is_no_thicker(old self, self)
  claim every cell: Cell {
    if @has_floe_at(cell) {
      (old self).has_floe_at(cell) or (old @floes)[index].cells_at(toward.step).has(cell)
    }
  }

  claim every cell: Cell {
    if (old self).is_open_at(cell) and @has_floe_at(cell) { age(shown, cell) >= warning_ticks }
  }

  claim every cell, mark in @marks {
    (old @marks).get(cell) == some(mark)
      or (old @floes)[index].cells_at(toward.step).has(cell) and is_renewed(shown, cell, mark)
  }

  moved = @floes[index].cells_at(toward.step)
  water = moved.filter(cell => @surface(cell).is_open)

  // A cell can only show one floe's mark, so the second to want it waits.
  if water.any(
    cell => @marks.has(cell) or shown.get(cell) is some(mark) and mark.toward != toward
  ) {
    return
  }

  if water.any(cell => age(shown, cell) < warning_ticks) {
    for cell in water {
      invariant every at, mark in @marks {
        (old @marks).get(at) == some(mark) or moved.has(at) and is_renewed(shown, at, mark)
      }

      @marks[cell] = Mark { toward, age: age(shown, cell) + 1 }
    }

    return
  }

  @uncover(index)
  @floes[index].cells = moved
  @floes[index].steps = []
  @cover(index)
}

spec fn is_renewed(shown: Map<Cell, Mark>, cell: Cell, mark: Mark) -> Bool {
  if shown.get(cell) is some(last) {
    mark.toward == last.toward and mark.age == last.age + 1
  } else {
    mark.age == 1
  }
}

fn age(marks: Map<Cell, Mark>, cell: Cell) -> Int { marks.get(cell)?.age else 0 }

// Returns the way that a floe is about to drift onto this cell, if it's open water.
pub fn Sea.threat(self, cell: Cell) -> Compass? {
  mark = try @marks.get(cell)
  if @surface(cell).is_open { mark.toward } else { none }
}

// Splits the floe that covers `cell`, along the line of a ship's run.
pub fn Sea.split_floe(edit self, cell: Cell, ship: Vec, direction: Vec) {
  @break_floe(cell, whole => whole.split(ship, direction))
}

// Grinds away one cell of a floe.
pub fn Sea.chip_floe(edit self, cell: Cell) {
  @break_floe(cell, whole => whole.pieces_without(part => part == cell))
}

fn Sea.break_floe(edit self, cell: Cell, pieces_of: fn(Floe) -> List<Floe>) {
  claim is_no_thicker(old self, self)

  index = @patches.at(cell).floe else panic("a floe covers the cell")
  @uncover(index)
  pieces = pieces_of(@floes.swap_remove(index))
  if index < @floes.size { @cover(index) }  // The last floe has taken this index.
  for piece in take pieces { @add_floe(piece) }
}
