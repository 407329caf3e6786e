import ./testing/pilot { Pilot }

fn App.sail_voyage(edit self) {
  var captain = Pilot.new(:escort)
  @proceed()
  while @phase is :sailing {
    captain.command(edit @voyage)
    @tick()
  }
}

test "a season's score adds up its voyages, and counts one that's sailed again only once" {
  set_time_limit(120s)
  var app = App.new(0, :gale_reach)
  app.sail_voyage()
  first = app.voyage.convoy.delivered()
  expect app.phase == :finished and first > 0 and app.score() == first

  app.proceed()
  expect app.passage == :polar_night and app.phase == :briefing and app.score() == first
  app.sail_voyage()
  total = app.score()
  expect total > first and total == first + app.voyage.convoy.delivered()

  app.retry()
  expect app.score() == first
  app.sail_voyage()
  expect app.score() == total

  app.proceed()
  expect app.passage == :first_ice and app.seed == 1 and app.score() == 0
}
