const start = Cell { x: 10, y: 20 }

fn frozen_sea(thickness: ice.Thickness) -> Sea { Sea.new(100, 40, _ => :freezing(thickness)) }

fn ordered(orders: [Order]) -> Breaker {
  var breaker = Breaker.new(start)
  for order in orders { breaker.obey(order) }
  breaker
}

fn Breaker.run(edit self, edit sea: Sea, seconds: Int) {
  for _ in 0..seconds * ticks.per_second { @tick(edit sea) }
}

test "she leaves a channel three cells wide, even at slow ahead" {
  var sea = frozen_sea(ice.thin_from), breaker = ordered([:faster])
  breaker.run(edit sea, 15)
  expect breaker.cell().x > 19
  for y in 18..=22 {
    expect sea.surface(Cell { x: 15, y }) == if 19 <= y <= 21 { :water } else { :thin }
  }
}

test "thicker ice slows her more" {
  speeds = [0, ice.thin_from, ice.pack_from].map(thickness => {
    var sea = frozen_sea(thickness), breaker = ordered([:faster, :faster, :faster])
    breaker.run(edit sea, 15)
    grid.floor(breaker.knots)
  })

  expect speeds == [15, 13, 8]
}

test "the engine stops at each end of its range" {
  expect ordered([Order.faster; 9]).engine == :full and ordered([Order.slower; 9]).engine == :astern
}

test "a held helm key turns her no more than a quarter circle past where she was" {
  var sea = frozen_sea(0), breaker = ordered([Order.port; 30])
  breaker.run(edit sea, 3)
  expect breaker.heading == 0.0
}

test "the shore stops her, and she can back off it" {
  var sea = Sea.new(16, 40, _ => :pool), breaker = ordered([:faster, :faster, :faster])
  breaker.run(edit sea, 10)
  expect breaker.cell().x == 15 and breaker.knots < 2.0
  for _ in 0..4 { breaker.obey(:slower) }
  breaker.run(edit sea, 4)
  expect breaker.cell().x < 14
}
