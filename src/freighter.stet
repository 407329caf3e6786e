// One freighter, and what she does about the way ahead of her.
import ./compass { Compass }
import ./grid { Cell }
import ./peril { Countdown }
import ./route { Way }

// She's `calling` for help when she has no route, and `beset` when she can't move at all.
pub type Activity = under_way | waiting | calling | beset(Countdown) | crushed

pub type Freighter {
  pub readonly name: Text,
  pub readonly cell: Cell,
  pub readonly facing: Compass = :east,
  pub readonly activity: Activity = :waiting,
  pub readonly progress: Int = 0,  // ticks spent on her next step
}

pub fn Freighter.new(name: Str, cell: Cell) -> Freighter { Freighter { name, cell } }

// She's shown on the chart by the first letter of her name.
pub fn Freighter.letter(self) -> Str { @name.first_bytes(1) }

pub fn Freighter.is_at_sea(self) -> Bool { @activity is not :crushed }

pub fn Freighter.needs_help(self) -> Bool { @activity is :calling | :beset(_) }

pub fn Freighter.countdown(self) -> Countdown? {
  if @activity is :beset(countdown) { countdown } else { none }
}

pub fn Freighter.start_countdown(edit self, countdown: Countdown) { @activity = :beset(countdown) }

// Spends a tick in the grip of the ice.
pub fn Freighter.endure(edit self) {
  countdown = @countdown() else panic("she's beset")
  @activity = if countdown.after_tick() is some(rest) { :beset(rest) } else { :crushed }
}

// Sails for a tick, which ends any countdown. `must_wait` is whether an order or the ship ahead is
// keeping her back.
pub fn Freighter.sail(edit self, way: Way, must_wait: Bool) {
  claim (@activity == :calling) == (way == :closed)
  claim if way is :open(step, _) and not must_wait {
    @cell == step.to
      or @cell == old @cell and @progress == old @progress + 1 and @progress < step.ticks
  } else {
    @cell == old @cell
  }

  match way {
    :closed => @activity = :calling
    :open(step, _) if not must_wait => {
      @activity = :under_way
      @facing = step.direction
      @progress += 1
      if @progress >= step.ticks { (@cell, @progress) = (step.to, 0) }
    }
    :open(_, _) | :arrived => @activity = :waiting
  }
}
