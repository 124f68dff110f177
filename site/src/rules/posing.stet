// Changes to a pose, by its motors.
import ./face { Brow, Face, Height, Place, reach }

pub type End = left | right
pub data Motor { place: Place, end: End }

pub fn motors_of(place: Place) -> List<Motor> { End.all.map(end => Motor { place, end }) }

pub fn height_of(pose: Face, motor: Motor) -> Height {
  if motor.end == :left { pose.brow(motor.place).left } else { pose.brow(motor.place).right }
}

fn set_height(edit pose: Face, motor: Motor, height: Height) {
  edit brow = match motor.place {
    :left => pose.left
    :middle => pose.middle
    :right => pose.right
  }

  if motor.end == :left { brow.left = height } else { brow.right = height }
}

fn mirror_of(motor: Motor) -> Motor {
  place = match motor.place {
    :left => Place.right
    :middle => :middle
    :right => :left
  }

  Motor { place, end: if motor.end == :left { :right } else { :left } }
}

// The ends are numbered 0 to 5, from the left.
spec fn position(motor: Motor) -> Int { 2 * Int(motor.place) + Int(motor.end) }

spec fn is_moving(motor: Motor, held: [Motor], is_mirrored: Bool) -> Bool {
  any other in held {
    other == motor or (is_mirrored and position(other) + position(motor) == 5)
  }
}

spec fn rise(before: Face, after: Face, motor: Motor) -> Int {
  height_of(after, motor) - height_of(before, motor)
}

spec fn limit_for(steps: Int) -> Int {
  if steps > 0 { reach } else { -reach }
}

// Raises some motors together. They all stop when one reaches its limit, so a brow keeps its slope.
// With `is_mirrored`, each motor's opposite number moves along with it.
pub fn raised(pose: Face, motors: [Motor], steps: Int, is_mirrored: Bool) -> Face {
  claim every motor: Motor {
    if is_moving(motor, motors, is_mirrored) {
      every held in motors { rise(pose, result, motor) == rise(pose, result, held) }
    } else {
      rise(pose, result, motor) == 0
    }
  }

  // They go as far as they were asked to, unless one of them can go no farther that way.
  claim every held in motors { min(0, steps) <= rise(pose, result, held) <= max(0, steps) }
  claim (every held in motors { rise(pose, result, held) == steps }) or any motor: Motor {
    is_moving(motor, motors, is_mirrored) and height_of(result, motor) == limit_for(steps)
  }

  moving = if is_mirrored { motors + motors.map(mirror_of) } else { copy motors }
  var allowed = steps
  for at, motor in moving {
    invariant min(0, steps) <= allowed <= max(0, steps)
    invariant allowed == steps
      or any stopped in moving[..at] { height_of(pose, stopped) + allowed == limit_for(steps) }

    allowed = allowed.clamp(-reach - height_of(pose, motor), reach - height_of(pose, motor))
  }

  // Each is measured from the old pose, so one that's listed twice moves only once.
  var changed = copy pose
  for at, motor in moving {
    invariant every other: Motor {
      rise(pose, changed, other) == if moving[..at].has(other) { allowed } else { 0 }
    }

    set_height(edit changed, motor, height_of(pose, motor) + allowed)
  }

  changed
}
