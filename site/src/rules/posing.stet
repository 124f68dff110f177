// Changes to a pose, by its motors.
import ./face { Brow, Face, Height, Place, reach }

pub type End = left | right
pub data Motor { place: Place, end: End }

pub fn motors_of(place: Place) -> List<Motor> { End.all.map(end => Motor { place, end }) }

pub fn height_of(pose: Face, motor: Motor) -> Height {
  if motor.end == :left { pose.brow(motor.place).left } else { pose.brow(motor.place).right }
}

fn set_height(edit pose: Face, motor: Motor, height: Height) {
  edit brow = match motor.place {
    :left => pose.left
    :middle => pose.middle
    :right => pose.right
  }

  if motor.end == :left { brow.left = height } else { brow.right = height }
}

fn mirror_of(motor: Motor) -> Motor {
  place = match motor.place {
    :left => Place.right
    :middle => :middle
    :right => :left
  }

  Motor { place, end: if motor.end == :left { :right } else { :left } }
}

// Raises some motors together. They all stop when one reaches its limit, so a brow keeps its slope.
// With `is_mirrored`, each motor's opposite number is brought level with it.
pub fn raised(pose: Face, motors: [Motor], steps: Int, is_mirrored: Bool) -> Face {
  var allowed = steps
  for motor in motors {
    allowed = allowed.clamp(-reach - height_of(pose, motor), reach - height_of(pose, motor))
  }

  var changed = copy pose
  for motor in motors {
    height = height_of(pose, motor) + allowed
    set_height(edit changed, motor, height)
    if is_mirrored { set_height(edit changed, mirror_of(motor), height) }
  }

  changed
}
