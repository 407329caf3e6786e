// A pool never freezes, and the game promises no more of one.
import ../floe { Floe }
import ../grid { Cell }
import ../ice
import ../passage { Passage }
import ../sea { Sea }
import ../testing/game { Game }
import ../testing/readings { card_text, has_alarm }
import ../testing/stage { Stage, blowing, line_from }
import ../ticks

test "a pool never freezes, but ice closes round a ship in a small one, and floes drift into any" {
  puddle = Cell { x: 5, y: 5 }
  var sea = Sea.new(40, 30, cell => {
    if cell == puddle or cell.y >= 15 { :pool } else { :freezing(ice.thin_from) }
  })

  sea.cut(puddle.center(), 2.0)
  sea.add_floe(Floe { cells: grid.cells_within(grid.vec(20.5, 12.5), 1.5), surface: :floe })
  var voyage = Stage {
    sea,
    leader: Cell { x: 35, y: 25 },
    convoy: line_from(puddle),
    wind: blowing(:south, :gale),
  }.voyage()

  voyage.give_order(:hold)
  while not has_alarm(voyage) {
    expect voyage.elapsed < 300 * ticks.per_second
    voyage.tick()
  }

  expect voyage.sea.surface(puddle) == :water
  expect voyage.sea.floes[0].cells.any(cell => voyage.sea.ground(cell) is :pool)
}

const truth_about_pools = "A rippled pool never freezes, but ice can close round a ship in a small one, and floes drift into any."

test "voyage 3's briefing warns of the dangers in a pool, and is all in view at 80 by 18" {
  var game = Game.at_briefing(8, :gale_reach)
  game.session.resize((80, 18))
  text = card_text(game.screen())
  expect not text.contains("until the wind drops") and text.contains(truth_about_pools)
  expect text.starts_with("Lead 4 freighters") and text.ends_with("Enter: cast off    q: quit")
  expect text.contains("a floe is coming the way the arrow points")
}

test "no card says more for a pool than is true, or leaves out its dangers" {
  var game = Game.at_briefing(1, each(Passage.all))
  text = card_text(game.play(each("", "\rp")))
  expect text.contains("q: quit")
  expect not text.replace(truth_about_pools, "").lower_ascii().contains("pool")
}
