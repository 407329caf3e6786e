// These tests read the instruments off the whole screen, and compare them with what then happens.
import ./testing/game { Game }
import ./grid { Cell }
import ./testing/pilot { Pilot }
import ./testing/readings { seconds_after }

test "the instruments show the wind that blows, and the time and the wind of each shift" {
  set_time_limit(120s)
  var game = Game.new(8, :gale_reach), captain = Pilot.new(:escort), forces = Set<weather.Force>()
  for _ in 0..4 {
    now = game.app.voyage.weather.now
    (wind, rest) = game.screen().lines()[1].cut_text("Forecast ")
    coming = Text(rest else "")
    seconds = seconds_after(coming, " in ") else panic("the forecast has a time")
    expect wind.starts_with(" Wind   {in_words(now)} ")
    forces.add(now.force)

    var waited = 0
    while game.app.voyage.weather.now == now {
      game.skip(edit captain, 1)
      waited += 1
    }

    expect waited / 10 == seconds
      and coming == " {in_words(game.app.voyage.weather.now)} in {seconds}s"
  }

  expect forces.size == 4
}

// An arrow for each step of force, pointing the way that the wind blows.
fn in_words(spell: Spell) -> Text {
  Cell { x, y } = spell.toward.step
  arrow = [["↖", "↑", "↗"], ["←", "", "→"], ["↙", "↓", "↘"]][y + 1][x + 1]
  strength = match spell.force {
    :calm => "calm"
    :breeze => "{arrow} breeze"
    :strong => "{arrow}{arrow} strong"
    :gale => "{arrow}{arrow}{arrow} gale"
  }

  "{strength} -{spell.frost}°"
}

test with_order {
  "2000 t", :follow    => "2000 t FOLLOW"
  "HELP!", :hold       => "HELP! HOLD"
  "BESET 25s", :follow => "BESET 25s FOL"
  "BESET 25s", :hold   => "BESET 25s HLD"
  "BESET 125s", :hold  => "BESET 125s H"
}
