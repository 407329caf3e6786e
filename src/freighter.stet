// One freighter, and what she does about the way ahead of her.
import ./compass { Compass }
import ./fleet { ShipIndex }
import ./grid { Cell }
import ./peril { Countdown }
import ./route { Way }
import ./ticks

// She's `calling` for help when she has no route, and `beset` when she can't move at all. She's
// `behind` a ship that's holding where there's no way round.
pub type Activity =
  | under_way
  | waiting
  | behind(ShipIndex)
  | calling
  | beset(Countdown)
  | crushed
  | delivered

// What the captain has told her to do. `short_title` is for where there's little room.
pub table ShipOrder | title: Str | short_title: Str {
  follow            | "FOLLOW"   | "FOL"
  hold              | "HOLD"     | "HLD"
  tow               | "TOW"      | "TOW"
}

pub type Tons = Int where 0 <= it <= 10_000

// After this long beset, her hull leaks, and a fiftieth of her load is spoiled each second.
const watertight_ticks = 10 * ticks.per_second

// A step in tow takes this long in any water. At her best towing speed the icebreaker takes four
// ticks over a cell, so a tow that has fallen behind catches up.
const towed_step_ticks = 3

// How long a tow line stands an unbroken strain.
const line_ticks = 3 * ticks.per_second

pub type Freighter {
  pub readonly name: Text,
  pub readonly loaded: Tons,
  pub readonly cargo: Tons,  // what's left of her load
  pub readonly cell: Cell,
  pub readonly facing: Compass = :east,
  pub readonly order: ShipOrder = :follow,
  pub readonly activity: Activity = :waiting,
  pub readonly progress: Int = 0,  // ticks spent on her next step
  pub readonly strain: Int = 0,    // ticks that her tow line has strained for, without a break
}
  // Leaks spoil half of her load at most, so she's always worth saving.
  claim @loaded / 2 <= @cargo <= @loaded

  // A step ends before this reaches 15, which only limits its time if it can't start below zero.
  claim @progress >= 0

pub fn Freighter.new(name: Str, loaded: Tons, cell: Cell) -> Freighter {
  Freighter { name, loaded, cargo: loaded, cell }
}

// She's shown on the chart by the first letter of her name.
pub fn Freighter.letter(self) -> Str { @name.first_bytes(1) }

pub fn Freighter.is_at_sea(self) -> Bool { @activity is not :crushed | :delivered }

pub fn Freighter.is_holding(self) -> Bool { @is_at_sea() and @order is :hold }

pub fn Freighter.is_in_tow(self) -> Bool { @is_at_sea() and @order is :tow }

pub fn Freighter.needs_help(self) -> Bool { @activity is :calling | :beset(_) }

pub fn Freighter.countdown(self) -> Countdown? {
  if @activity is :beset(countdown) { countdown } else { none }
}

// Nothing but her order and her line has changed.
pub spec fn is_undisturbed(before: Freighter, after: Freighter) -> Bool {
  after == Freighter { ..before, order: after.order, strain: after.strain }
}

pub fn Freighter.obey(edit self, order: ShipOrder) { (@order, @strain) = (order, 0) }

// Spends a tick on the end of the line. Returns true if it parts.
pub fn Freighter.pull(edit self, is_strained: Bool) -> Bool {
  if is_strained and @strain >= line_ticks {
    @obey(:follow)
    return true
  }

  @strain = if is_strained { @strain + 1 } else { 0 }
  false
}

// Returns none unless her line is straining.
pub fn Freighter.seconds_to_parting(self) -> Int? {
  if @strain > 0 { ticks.seconds(line_ticks + 1 - @strain) } else { none }
}

pub fn Freighter.start_countdown(edit self, countdown: Countdown) { @activity = :beset(countdown) }

// Spends a tick in the grip of the ice.
pub fn Freighter.endure(edit self) {
  countdown = @countdown() else panic("she's beset")
  if countdown.ticks_shown >= watertight_ticks and countdown.ticks_shown % ticks.per_second == 0 {
    @cargo = max(@cargo - @loaded / 50, @loaded / 2)
  }

  @activity = if countdown.after_tick() is some(rest) { :beset(rest) } else { :crushed }
}

pub fn Freighter.wait_behind(edit self, holder: ShipIndex) { @activity = :behind(holder) }

pub fn Freighter.dock(edit self) { @activity = :delivered }

// Sails for a tick, which ends any countdown. `must_wait` is whether an order or the ship ahead is
// keeping her back.
pub fn Freighter.sail(edit self, way: Way, must_wait: Bool) {
  claim (@activity == :calling) == (way == :closed)
  claim if way is :open(step, _) and not must_wait {
    @cell == step.to
      or @cell == old @cell and @progress == old @progress + 1 and @progress < step.ticks
  } else {
    @cell == old @cell
  }

  match way {
    :closed => @activity = :calling
    :open(step, _) if not must_wait => {
      @activity = :under_way
      @facing = step.direction
      @progress += 1
      if @progress >= step.ticks or @order is :tow and @progress >= towed_step_ticks {
        (@cell, @progress) = (step.to, 0)
      }
    }
    :open(_, _) | :arrived => @activity = :waiting
  }
}
