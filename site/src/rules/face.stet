// The robot's three eyebrows, and the motors that move them. Each end of each brow rides up and
// down on a motor of its own, so a face is six heights.
import json { Json }

// Time passes in ticks, and a motor moves at most `motor_speed` in one.
pub const ticks_per_second = 25
pub const motor_speed = 1

// How far a motor can go from its resting place, either way.
pub const reach = 100

pub type Height = Int where -reach <= it <= reach

// Left and right are as a visitor sees them.
pub type Place = left | middle | right
pub data Brow is Json { left: Height = 0, right: Height = 0 }
pub data Face is Json { left: Brow = Brow {}, middle: Brow = Brow {}, right: Brow = Brow {} }

pub table Face.brow(self, place: Place) -> Brow {
  _ | :left   => @left
  _ | :middle => @middle
  _ | :right  => @right
}

// The speed limit: whether the motors could get from one face to the other in this many ticks.
pub spec fn is_within_reach(from: Face, to: Face, ticks: Int) -> Bool {
  every place: Place {
    (to.brow(place).left - from.brow(place).left).abs() <= motor_speed * ticks
      and (to.brow(place).right - from.brow(place).right).abs() <= motor_speed * ticks
  }
}

// A motor closes the gap to its target as fast as it's allowed to, and never overshoots.
spec fn is_one_step(from: Height, to: Height, target: Height) -> Bool {
  (target - to).abs() == max(0, (target - from).abs() - motor_speed)
    and min(from, target) <= to <= max(from, target)
}

fn run_motor(height: Height, target: Height) -> Height {
  target.clamp(height - motor_speed, height + motor_speed)
}

fn Brow.step_toward(self, target: Brow) -> Brow {
  Brow { left: run_motor(@left, target.left), right: run_motor(@right, target.right) }
}

// The face one tick later. Nothing else moves a brow.
pub fn Face.step_toward(self, pose: Face) -> Face {
  claim is_within_reach(self, result, 1)
  claim every place: Place {
    is_one_step(@brow(place).left, result.brow(place).left, pose.brow(place).left)
      and is_one_step(@brow(place).right, result.brow(place).right, pose.brow(place).right)
  }

  claim result.ticks_to(pose) == max(0, @ticks_to(pose) - 1)

  Face {
    left: @left.step_toward(pose.left),
    middle: @middle.step_toward(pose.middle),
    right: @right.step_toward(pose.right),
  }
}

fn Brow.gap_to(self, other: Brow) -> Int {
  max((other.left - @left).abs(), (other.right - @right).abs())
}

// How long the motor that has farthest to go will take.
pub fn Face.ticks_to(self, pose: Face) -> Int {
  claim (result == 0) == (self == pose)
  claim is_within_reach(self, pose, result) and not is_within_reach(self, pose, result - 1)

  sides = max(@left.gap_to(pose.left), @right.gap_to(pose.right))
  max(sides, @middle.gap_to(pose.middle)).ceil_div(motor_speed)
}
