// Says whether `to` can be reached from `from` through cells whose surface is allowed.
fn is_joined(sea: Sea, from: Cell, to: Cell, allows: fn(ice.Surface) -> Bool) -> Bool {
  var seen = Set.of([from]), waiting: List<Cell> = [from]
  while waiting.pop() is some(cell) {
    for (x, y) in [(1, 0), (-1, 0), (0, 1), (0, -1)] {
      next = cell.plus(Cell { x, y })
      if allows(sea.surface(next)) and not seen.has(next) {
        seen.add(next)
        waiting.push(next)
      }
    }
  }

  seen.has(to)
}

test "the harbor can be reached by sea, but only by breaking ice" (seed: u32) {
  var rng = random.new(seed)
  Strait { sea, start, harbor, .. } =
    Strait.new(edit rng, Layout { length: 120, floes: 80, old_share: 0.3 })
  expect sea.floes.size >= 5
  expect sea.ground(start) == :anchorage and sea.ground(harbor) == :harbor
  expect is_joined(sea, start, harbor, surface => surface != :land)
  expect not is_joined(sea, start, harbor, surface => surface == :water)
}
