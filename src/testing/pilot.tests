// A simple captain, for tests that play whole voyages. It only steers as a player can, with no more
// than one key each for the helm and the engine in a fifth of a second. It's no expert: it can sit
// against a rock, or keep backing off for a run-up that it has no room for.
// rescuer.tests has a captain who does neither.
import ../breaker { Breaker, Engine, Steering }
import ../compass { Compass }
import ../grid { Cell, Vec }
import ../ice { Surface }
import ../sea { Sea }
import ../voyage { Voyage }

// An escort keeps to the convoy's pace and goes back for any ship that calls. A racer runs for the
// harbor at full ahead, and until she's there only turns round for a countdown. A deserter never
// does.
pub type Habit = escort | racer | deserter

type Maneuver = free | backing(from: Vec, room: F64) | charging | grinding

pub type Pilot { habit: Habit, maneuver: Maneuver = :free, maneuver_began: Int = 0 }

pub fn Pilot.new(habit: Habit) -> Pilot { Pilot { habit } }

table effort(surface: Surface) -> Int? {
  :water or :slush or :skin or :thin => 2
  :pack                              => 3
  :floe                              => 7
  :old_floe                          => 12
  :land                              => none
}

// Returns the cells of the easiest way, after `from`. It keeps clear of the shore where it can.
fn plot(sea: Sea, from: Cell, to: Cell) -> List<Cell> {
  var previous = Map<Cell, Cell>(), frontier = Heap<(Int, Int, Cell, Cell)>()
  frontier.push((0, 0, to, to), (a, b) => a.0 < b.0)
  while frontier.pop((a, b) => a.0 < b.0) is some((_, cost, cell, toward)) {
    if previous.has(cell) { continue }
    previous[cell] = toward
    if cell == from { break }
    shore = 3 * cell.sides().count(side => sea.ground(side) is :land)
    for direction in Compass.all {
      next = cell.plus(direction.step)
      if previous.has(next) or sea.ground(Cell { ..cell, x: next.x }) is :land { continue }
      step = effort(sea.surface(next)) else continue
      total = cost + (step + shore) * if Int(direction) % 2 == 0 { 10 } else { 14 }
      guess = total + grid.floor(22.0 * (next.center() - from.center()).length())
      frontier.push((guess, total, next, cell), (a, b) => a.0 < b.0)
    }
  }

  follow(previous, from, to)
}

// Returns the cells after `from`, given the one that each cell leads to.
pub fn follow(previous: Map<Cell, Cell>, from: Cell, to: Cell) -> List<Cell> {
  var path = List<Cell>(), cell = from
  while cell != to {
    cell = previous.get(cell) else panic("there's a way by sea")
    path.push(cell)
  }

  path
}

// Returns where the ship with the shortest countdown is, if any is beset.
pub fn most_urgent(voyage: Voyage) -> Cell? {
  beset = voyage.convoy.ships.filter(ship => ship.countdown() is not none)
  beset.min_by(ship => ship.countdown()?.ticks_left else 0)?.cell
}

fn Pilot.goal(self, voyage: Voyage) -> Cell? {
  if @habit != :deserter and most_urgent(voyage) is some(cell) { return cell }
  if @habit != :escort { return none }
  voyage.convoy.ships.first_where(ship => ship.needs_help())?.cell
}

pub fn Pilot.steering(edit self, voyage: Voyage) -> List<Steering> {
  if voyage.elapsed % 2 != 0 { return [] }
  ship = voyage.breaker
  if @habit == :racer and voyage.sea.ground(ship.cell()) is :harbor { @habit = :escort }

  (turn, engine) = if @ramming_engine(voyage) is some(ramming) {
    (0.0, ramming)
  } else {
    @navigate(voyage)
  }

  steering_for(ship, turn, engine)
}

// Returns the steering that brings her a step nearer to this turn, in degrees, and this setting.
pub fn steering_for(ship: Breaker, turn: F64, engine: Engine) -> List<Steering> {
  var steering = List<Steering>()
  if turn.abs() > 13.0 {
    steering.push(if turn < 0.0 { :port } else { :starboard })
  }

  if engine != ship.engine {
    steering.push(if Int(engine) > Int(ship.engine) { :faster } else { :slower })
  }

  steering
}

pub fn Pilot.command(edit self, edit voyage: Voyage) {
  for steering in @steering(voyage) { voyage.steer(steering) }
}

// When a floe stops her, she backs off and charges it. If she had no room, she grinds for a while.
fn Pilot.ramming_engine(edit self, voyage: Voyage) -> Engine? {
  ship = voyage.breaker
  spent = voyage.elapsed - @maneuver_began
  next: Maneuver = match @maneuver {
    :free if voyage.recent_impact() is :too_slow(knots) and ship.speed() < 2 =>
      :backing(ship.position, F64(knots - 7))
    :backing(from, room) if (ship.position - from).length() >= room => :charging
    :backing(_, _) if spent > 15 and ship.speed() < 2 or spent > 50 => :grinding
    :charging if voyage.recent_impact() is :split or spent > 45 => :free
    :grinding if spent > 80 => :free
    else => @maneuver
  }

  if next != @maneuver { (@maneuver, @maneuver_began) = (next, voyage.elapsed) }
  match next {
    :backing(_, _) => :astern
    :charging => :full
    :free | :grinding => none
  }
}

// Returns the turn that she needs, in degrees, and her engine's setting.
fn Pilot.navigate(self, voyage: Voyage) -> (F64, Engine) {
  ship = voyage.breaker
  rescue = @goal(voyage)
  path = plot(voyage.sea, ship.cell(), rescue else voyage.harbor)
  aim = (path.first_items(3).last() else ship.cell()).center() - ship.position
  turn = turn_toward(ship.course, aim)
  if turn.abs() > 70.0 { return (turn, :slow) }

  is_floe_ahead = path.first_items(6).any(cell => voyage.sea.surface(cell) is :floe | :old_floe)
  if is_floe_ahead or rescue is not none or @habit != :escort { return (turn, :full) }

  leash = F64(2 * voyage.convoy.ships.size + 5)
  has_straggler =
    voyage.convoy.cells().any(cell => (cell.center() - ship.position).length() > leash)
  (turn, if has_straggler { :slow } else { :half })
}

// In degrees, from -180 to 180.
pub fn turn_toward(course: F64, aim: Vec) -> F64 {
  bow = compass.toward(course)
  bow.cross(aim).atan2(bow.dot(aim)).to_degrees()
}
