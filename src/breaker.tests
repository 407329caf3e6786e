import ./bridge
import ./compass { Compass }
import ./current { Current }
import ./floe { Floe, FloeSurface }
import ./testing/readings { text_of }
import ./weather { Spell }

const start = Cell { x: 10, y: 20 }

fn frozen_sea(thickness: ice.Thickness) -> Sea { Sea.new(100, 40, _ => :freezing(thickness)) }

fn steered(steering: [Steering]) -> Breaker {
  var breaker = Breaker.new(start)
  for press in steering { breaker.steer(press) }
  breaker
}

fn Breaker.run(edit self, edit sea: Sea, seconds: Int) {
  for _ in 0..seconds * ticks.per_second { _ = @tick(edit sea) }
}

test "she leaves a channel three cells wide, even at slow ahead" {
  var sea = frozen_sea(ice.thin_from), breaker = steered([:faster])
  breaker.run(edit sea, 15)
  expect breaker.cell().x > 19
  for y in 18..=22 {
    expect sea.surface(Cell { x: 15, y }) == if 19 <= y <= 21 { :water } else { :thin }
  }
}

test "thicker ice slows her more" {
  speeds = [0, ice.thin_from, ice.pack_from].map(thickness => {
    var sea = frozen_sea(thickness), breaker = steered([:faster, :faster, :faster])
    breaker.run(edit sea, 15)
    grid.floor(breaker.knots)
  })

  expect speeds == [15, 13, 8]
}

test "the engine stops at each end of its range" {
  expect steered([Steering.faster; 9]).engine == :full
    and steered([Steering.slower; 9]).engine == :astern
}

test "a held helm key turns her no more than a quarter circle past where she was" {
  var sea = frozen_sea(0), breaker = steered([Steering.port; 30])
  breaker.run(edit sea, 3)
  expect breaker.heading == 0.0
}

test "the shore stops her, and she can back off it" {
  var sea = Sea.new(16, 40, _ => :pool), breaker = steered([:faster, :faster, :faster])
  breaker.run(edit sea, 10)
  expect breaker.cell().x == 15 and breaker.knots < 2.0
  for _ in 0..4 { breaker.steer(:slower) }
  breaker.run(edit sea, 4)
  expect breaker.cell().x < 14
}

// Thin ice with a floe nine cells across, whose near edge is `gap` cells ahead of her.
fn sea_with_floe(surface: FloeSurface, gap: Int) -> Sea {
  var sea = frozen_sea(ice.thin_from)
  center = start.plus(Cell { x: gap + 4, y: 0 }).center()
  sea.add_floe(Floe { cells: grid.cells_within(center, 4.5), surface })
  sea
}

fn first_impact(surface: FloeSurface, gap: Int, steering: [Steering]) -> Impact {
  var sea = sea_with_floe(surface, gap), breaker = steered(steering)
  loop {
    if breaker.tick(edit sea) is some(impact) { return impact }
  }
}

const full_ahead = [Steering.faster; 3]

test "a floe takes a run-up, and an old floe takes a longer one" {
  expect first_impact(:floe, 2, full_ahead) == :too_slow(10)
  expect first_impact(:floe, 4, full_ahead) == :split
  expect first_impact(:old_floe, 4, full_ahead) == :too_slow(12)
  expect first_impact(:old_floe, 15, full_ahead) == :split
  expect first_impact(:floe, 30, [:faster, :faster]) == :too_slow(10)
}

test "the gauge lights a mark for each knot, and shows a floe just when she would split it" {
  (surface, glyph, ram_knots) = each((Surface.floe, "▓", 10), (Surface.old_floe, "█", 12))
  tenths = each(1..=160)
  knots = (tenths + 5) / 10
  touching = start.center() + vec(0.499, 0.0)
  var breaker = Breaker { ..Breaker.new(start), position: touching, knots: F64(tenths) / 10.0 }
  gauge = text_of(bridge.helm(breaker))
  marks = "■■■■■■■■■▓▓█████".char_list()[..knots].map(mark => "{mark}").join("")
  expect gauge == " Engine STOP   {marks}{"·".repeat(16 - knots)}{"{knots} kn".pad_start(6)}"

  var sea = sea_with_floe(surface, 1)
  impact = breaker.advance(edit sea, vec(1.0, 0.0))
  expect impact == if gauge.contains(glyph) { :split } else { :too_slow(ram_knots) }
}

test "a rammed floe lets her through, in two pieces that move apart" {
  var sea = sea_with_floe(:floe, 10), breaker = steered(full_ahead)
  breaker.run(edit sea, 10)
  expect breaker.cell().x > start.x + 19
  expect sea.floes.size == 2 and sea.floes[0].velocity.y * sea.floes[1].velocity.y < 0.0
}

test "backing off and charging splits a floe that stopped her" {
  var sea = sea_with_floe(:old_floe, 1), breaker = steered([:slower])
  breaker.run(edit sea, 5)
  for _ in 0..4 { breaker.steer(:faster) }
  breaker.run(edit sea, 7)
  expect sea.floes.size == 2
}

test "walled in by an old floe, she slowly grinds her way out on any heading" {
  var sea = frozen_sea(ice.pack_from)
  ring = grid.cells_within(start.center(), 3.0).filter(cell => cell != start)
  sea.add_floe(Floe { cells: ring, surface: :old_floe })
  heading = helm_step * F64(each(0..16))
  var breaker = Breaker { position: start.center(), heading, course: heading, engine: :full }
  breaker.run(edit sea, 3)
  expect breaker.cell() == start
  breaker.run(edit sea, 45)
  expect (breaker.position - start.center()).length() > 4.0
}

// A bay of pack ice, 21 cells square, with her in the middle. Old floes fill it but for narrow
// gaps, so that they can shift, and the shore keeps them from drifting clear.
fn jammed_bay(middle: Cell) -> Sea {
  var sea = Sea.new(21, 21, _ => :freezing(ice.pack_from))
  for i in 0..25 {
    corner = Cell { x: 1 + i % 5 * 4, y: 1 + i / 5 * 4 }
    square = List.filled_by(9, n => corner.plus(Cell { x: n % 3, y: n / 3 }))
    sea.add_floe(Floe { cells: square.filter(cell => cell != middle), surface: :old_floe })
  }

  sea
}

fn floe_area(sea: Sea) -> Int { sea.floes.sum(one => one.cells.size) }

// Holds her course and her engine until she `is_clear`. Returns how often a floe came up against
// her.
fn Breaker.grind_until(
  edit self,
  edit sea: Sea,
  wind: Spell,
  is_clear: fn(Breaker) -> Bool,
) -> Int {
  var idle_ticks = 0, pressed = 0
  while not is_clear(self) {
    (cell, area) = (@cell(), floe_area(sea))
    open_sides = cell.sides().filter(side => sea.surface(side) is not :old_floe)
    sea.freeze(wind)
    sea.drift(wind, Current { top_knots: 1.0, offset: 0.0 }, [cell])
    if open_sides.any(side => sea.surface(side) is :old_floe) { pressed += 1 }
    _ = @tick(edit sea)
    expect sea.surface(@cell()) == :water

    // She soon gains a cell or grinds one away, and no floe ever grows back.
    idle_ticks = if @cell() == cell and floe_area(sea) == area { idle_ticks + 1 } else { 0 }
    expect idle_ticks < 10 * ticks.per_second and floe_area(sea) <= area
  }

  pressed
}

test "she grinds through a jam that a gale keeps pressing onto her, on any heading" {
  set_time_limit(120s)
  middle = Cell { x: 10, y: 10 }
  gale = Spell { toward: each(Compass.all), force: :gale, frost: 40 }
  engine = each(Engine.slow, :full, :astern)
  var pressed = 0
  for point in 0..16 {
    heading = helm_step * F64(point)
    var sea = jammed_bay(middle)
    var breaker = Breaker { position: middle.center(), heading, course: heading, engine }
    expect middle.sides().all(side => sea.surface(side) is :old_floe)
    pressed += breaker.grind_until(
      edit sea,
      gale,
      ship => (ship.position - middle.center()).length() > 9.0,
    )
  }

  expect pressed > 0
}

test "with her stern to a dead end, she grinds out through a floe that the wind feeds into it" {
  set_time_limit(120s)
  var sea = Sea.new(40, 1, _ => :freezing(ice.pack_from))
  sea.add_floe(Floe { cells: List.filled_by(30, x => Cell { x: x + 5, y: 0 }), surface: :old_floe })
  var breaker = Breaker { ..Breaker.new(Cell { x: 0, y: 0 }), engine: each(Engine.slow, :full) }
  wind = Spell { toward: :west, force: each(weather.Force.breeze, :strong, :gale), frost: 40 }

  // A head start makes the floe's steps fall at different points between her bites.
  for _ in 0..each(0..15) * 7 {
    sea.drift(wind, Current { top_knots: 0.0, offset: 0.0 }, [breaker.cell()])
  }

  _ = breaker.grind_until(edit sea, wind, ship => ship.cell().x == 39)
  expect sea.floes.is_empty()
}
