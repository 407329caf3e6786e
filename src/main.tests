// These tests run the real main on a fake terminal. Time is simulated, so waiting takes no time.
import sockets { FakeSignals }
import system { FakeEnv, FakeLog, FakeStdin, FakeStdout }
import unix { FakeTerminal }
import extra/tui { Pane }
import ./breaker { Steering }
import ./testing/pilot { Pilot }
import ./ticks

with Env = FakeEnv.new(),
  Log = FakeLog.new(),
  Signals = FakeSignals.new(),
  Stdin = FakeStdin { input: [], stays_open: true },
  Stdout, Console = FakeStdout.new(),
  Terminal = FakeTerminal.new()

const leave_full_screen = "\x1b[?1049l"

test "q quits, and the terminal is put back" {
  // If the q were lost, the program would rightly keep running.
  run_as_written()
  Stdin.after(2s, "q")
  expect main() == 0 and Terminal.mode is :normal
  expect Stdout.out.contains("░░") and Stdout.out.contains("You delivered 0 tons")
}

test "Ctrl-C isn't a success" {
  run_as_written()
  Stdin.after(1s, "\x03")
  expect main() == 130
}

test "the terminal is put back after SIGTERM" {
  run_as_written()  // If the signal were lost, the program would rightly keep running.
  Signals.after(1s, :term)
  _ = main()
  expect Terminal.mode is :normal and Signals.exit_signal == :term
}

test "it says so if there's no terminal" {
  Terminal.attached = false
  expect main() == 1 and Log.lines.any(line => line.contains("can't use the terminal"))
}

test "a terminal that's too small shows only why the game has paused, and one q quits" {
  run_as_written()
  Env.arguments = ["--seed", "1"]
  Stdin.after(1s, "\r")
  Terminal.after(2s, 79, 24)
  Signals.after(2s, :winch)
  Stdin.after(3s, "q")
  expect main() == 0
  expect Stdout.out.ends_with("You delivered 0 tons. For the same seas, use --seed 1.\n")

  // This is all that was drawn before the terminal was put back.
  (drawn, _) = Stdout.out.cut_bytes(leave_full_screen)
  var screen = Pane.new(80, 24, 0)
  _ = screen.push(drawn)
  expect drawn.contains("Harbor")
  expect screen.frame(0).text().trim_end()
    == "Paused. Enlarge the terminal to 80 by 18, or press q to quit."
}

test "a voyage or a seed that's out of range is refused" {
  (option, value, range) = each(
    ("--voyage", "0", "1 to 4"),
    ("--voyage", "5", "1 to 4"),
    ("--seed", "-1", "from 0 to 4294967295"),
    ("--seed", "4294967296", "from 0 to 4294967295"),
  )

  Env.arguments = [option, value]
  expect main() == 2 and Stdout.out.is_empty()
  expect Log.lines == ["icebreaker: {option} must be {range} (see --help)"]
}

table key_for(steering: Steering) -> Str {
  :port      => "a"
  :starboard => "d"
  :faster    => "w"
  :slower    => "s"
}

// Sails a copy of the game from its briefing until `count` ships are in, and has the same keys
// typed between the same ticks, from `start` on. Returns the time that it has then got to.
fn rehearse(edit app: App, start: Duration, count: Size) -> Duration {
  var captain = Pilot.new(:escort), time = start + ticks.period / 2
  Stdin.after(start, "\r")
  app.proceed()
  while app.voyage.convoy.ships.count(ship => ship.activity is :delivered) < count {
    for steering in captain.steering(app.voyage) {
      Stdin.after(time, key_for(steering))
      app.steer(steering)
    }

    app.tick()
    time += ticks.period
  }

  time
}

test "on leaving, it prints the cargo of the first voyage and of the one that's under way" {
  set_time_limit(120s)
  run_as_written()
  Env.arguments = ["--seed", "2"]
  var app = App.new(2)
  first_ends = rehearse(edit app, 1s, 2)
  Stdin.after(first_ends + 1s, "\r")
  app.proceed()
  Stdin.after(rehearse(edit app, first_ends + 2s, 1), "qq")

  // That's Aurora's 800 and Bergen's 1,000, and then Aurora's again.
  expect main() == 0
  expect Stdout.out.ends_with("You delivered 2,600 tons. For the same seas, use --seed 2.\n")
}

// In these seas, half ahead on a straight course brings the offer after 62 seconds.
test "the cargo that b brings in is in the score that's printed on leaving" {
  set_time_limit(120s)
  run_as_written()
  Env.arguments = ["--seed", "354"]
  Stdin.after(1s, "\rww")
  Stdin.after(64s, "bq")
  expect main() == 0
  expect Stdout.out.ends_with("You delivered 1,800 tons. For the same seas, use --seed 354.\n")
}

// Has the keys typed that deliver all of the last voyage's cargo, and then these. Returns when.
fn finish_season_and_type(keys: Str) -> Duration {
  Env.arguments = ["--seed", "0", "--voyage", "4"]
  var app = App.new(0, :polar_night)
  time = rehearse(edit app, 1s, 5) + 1s
  Stdin.after(time, keys)
  time
}

test "leaving from a new season's briefing prints the score and the seed of the one that I finished" {
  set_time_limit(120s)
  run_as_written()
  (keys, exit_code) = each(("\rq", 0), ("\rrq", 0), ("\r\x03", 130))
  _ = finish_season_and_type(keys)
  expect main() == exit_code
  expect Stdout.out.ends_with("You delivered 6,500 tons. For the same seas, use --seed 0.\n")
}

test "a signal in a new season's briefing prints the season that I finished too" {
  set_time_limit(120s)
  run_as_written()
  Signals.after(finish_season_and_type("\r") + 1s, :term)
  _ = main()
  expect Stdout.out.ends_with("You delivered 6,500 tons. For the same seas, use --seed 0.\n")
}

test "once I've cast off in the new season, leaving prints that one's" {
  set_time_limit(120s)
  run_as_written()
  _ = finish_season_and_type("\r\rqq")
  expect main() == 0
  expect Stdout.out.ends_with("You delivered 0 tons. For the same seas, use --seed 1.\n")
}
