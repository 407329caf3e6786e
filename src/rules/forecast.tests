// The wind only shifts as the forecast said, and when it said.
import ../floe { Floe }
import ../grid { Cell }
import ../ice
import ../sea { Sea }
import ../testing/game { Game }
import ../testing/pilot { Pilot }
import ../testing/readings { in_reverse_video, seconds_after, text_of }
import ../testing/stage { Stage, breeze_before, line_from }
import ../ticks
import ../voyage { Voyage }
import ../weather { Force, Spell }

test "the forecast counts down, and then it's the wind" {
  var game = Game.new()
  coming = game.app.voyage.weather.forecast
  words = "{coming.toward.arrow} {coming.force.name} -{coming.frost}°"
  expect game.play("", 5).contains("{words} in 15s")
  (wind, _) = game.play("", 15).cut_text("Forecast")
  expect wind.contains(words)
}

test "the forecast is in reverse video for its last ten seconds, and the next is plain again" {
  var game = Game.at_briefing(5)
  expect game.screen().lines()[1]
    == " Wind   → breeze -18°    Current ↓ 1.0 kn  Forecast  ↖↖ strong -20° in 20s"
  _ = game.play("\r")
  for left in reverse 1..=20 * ticks.per_second {
    row = game.frame().runs()[1]
    forecast = "↖↖ strong -20° in {left / 10}s"
    expect text_of(row).trim_end().ends_with(forecast)
    expect in_reverse_video(row).trim() == if left / 10 <= 9 { forecast } else { "" }
    game.app.tick()
  }

  next = game.frame().runs()[1]
  expect text_of(next).starts_with(" Wind   ↖↖ strong -20°") and in_reverse_video(next).is_empty()
}

// An arrow for each step of force, pointing the way that the wind blows.
fn in_words(spell: Spell) -> Text {
  Cell { x, y } = spell.toward.step
  arrow = [["↖", "↑", "↗"], ["←", "", "→"], ["↙", "↓", "↘"]][y + 1][x + 1]
  strength = match spell.force {
    :calm => "calm"
    :breeze => "{arrow} breeze"
    :strong => "{arrow}{arrow} strong"
    :gale => "{arrow}{arrow}{arrow} gale"
  }

  "{strength} -{spell.frost}°"
}

test "the instruments show the wind that blows, and the time and the wind of each shift" {
  set_time_limit(120s)
  var game = Game.new(8, :gale_reach), captain = Pilot.new(:escort), forces = Set<Force>()
  for _ in 0..4 {
    now = game.app.voyage.weather.now
    (wind, rest) = game.screen().lines()[1].cut_text("Forecast ")
    coming = Text(rest else "")
    seconds = seconds_after(coming, " in ") else panic("the forecast has a time")
    expect wind.starts_with(" Wind   {in_words(now)} ")
    forces.add(now.force)

    var waited = 0
    while game.app.voyage.weather.now == now {
      game.skip(edit captain, 1)
      waited += 1
    }

    expect waited / 10 == seconds
      and coming == " {in_words(game.app.voyage.weather.now)} in {seconds}s"
  }

  expect forces.size == 4
}

// A fresh channel, a floe and a freighter that's frozen in, in a breeze with `force` to come.
fn under_forecast(force: Force) -> Voyage {
  var sea = Sea.new(40, 24, _ => :freezing(ice.thin_from))
  for x in 10..20 { sea.cut(Cell { x, y: 4 }.center(), 1.2) }
  sea.add_floe(Floe { cells: grid.cells_within(grid.vec(20.0, 14.0), 2.3), surface: :floe })
  Stage {
    sea,
    leader: Cell { x: 20, y: 4 },
    convoy: line_from(Cell { x: 3, y: 4 }),
    wind: breeze_before(force),
    harbor: Cell { x: 38, y: 4 },
  }.voyage()
}

test "a forecast does nothing to the ice or the ships until its time is up" {
  var one = under_forecast(:strong), other = under_forecast(:gale)
  for _ in 0..199 {
    one.tick()
    other.tick()
    expect one.sea == other.sea and one.convoy == other.convoy
  }

  expect one.convoy.ships[0].activity is :beset(_) and one.sea.floes[0].center().x > 23.0
  one.tick()
  other.tick()
  expect one.sea != other.sea
}
