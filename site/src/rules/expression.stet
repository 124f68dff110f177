// How people read the robot's face. They go by the eyebrows alone, and know nothing of its mood.
import ./face { Brow, Face, Place }

pub table Expression | how: Str {
  attentive          | "Keep all three near the center line."
  delighted          | "Raise all three."
  sorry              | "Slope the outer two like a roof."
  concerned          | "Raise the middle one above the others."
  amused             | "Raise one side and drop the other, or tip the middle one."
  outraged           | "Slope the outer two into a V."
}

pub fn Expression.title(self) -> Text { "{@name[..1].upper_ascii()}{@name[1..]}" }

pub type Strength = Int where 0 <= it <= 100

// A weaker expression than this goes unnoticed, and the face just looks attentive.
pub const noticeable = 20

// A weaker one than this seems half-hearted.
pub const convincing = 60

pub data Reading { expression: Expression, strength: Strength }

pub fn Reading.is_faint(self) -> Bool { @expression != :attentive and @strength < convincing }

pub fn Reading.label(self) -> Text {
  if @is_faint() { "faintly {@expression.name}" } else { @expression.name }
}

fn level(brow: Brow) -> Int { (brow.left + brow.right) / 2 }

// This is positive for a brow that climbs toward the right.
fn slope(brow: Brow) -> Int { (brow.right - brow.left) / 2 }

// How much of one expression there is in a face, whatever else is there too.
pub fn strength_of(expression: Expression, face: Face) -> Strength {
  (left, middle, right) = (face.left, face.middle, face.right)
  strength = match expression {
    :attentive => 0
    :delighted => min(level(middle), min(level(left), level(right)))
    :sorry => min(slope(left), -slope(right))
    :concerned => level(middle) - max(level(left), level(right))
    :amused => (level(left) - level(right)).abs() / 2 + slope(middle).abs()
    :outraged => min(-slope(left), slope(right))
  }

  strength.clamp(0, 100)
}

// People see the strongest expression in a face. In a tie, they see the one that's listed first.
pub fn read_face(face: Face) -> Reading {
  claim (result.expression == :attentive)
    == (every other: Expression { strength_of(other, face) < noticeable })
  claim result.strength == strength_of(result.expression, face)
  claim every other: Expression {
    strength_of(other, face) < noticeable or strength_of(other, face) <= result.strength
  }

  // Nobody sees delight while a brow is down, or sorrow or outrage without the slopes for it.
  claim if result.expression == :delighted {
    every place: Place { face.brow(place).left + face.brow(place).right > 0 }
  }

  claim if result.expression == :sorry {
    face.left.left < face.left.right and face.right.left > face.right.right
  }

  claim if result.expression == :outraged {
    face.left.left > face.left.right and face.right.left < face.right.right
  }

  var strongest = Reading { expression: :attentive, strength: 0 }
  for expression in Expression.all {
    strength = strength_of(expression, face)
    if strength >= noticeable and strength > strongest.strength {
      strongest = Reading { expression, strength }
    }
  }

  strongest
}

// The factory's poses. They're overacted, so they take a long time to get out of.
pub fn Expression.stock_pose(self) -> Face {
  match self {
    :attentive => Face {}
    :delighted => Face { left: brow(80, 100), middle: brow(100, 100), right: brow(100, 80) }
    :sorry => Face { left: brow(-100, 60), middle: brow(20, 20), right: brow(60, -100) }
    :concerned => Face { left: brow(-10, 10), middle: brow(90, 90), right: brow(10, -10) }
    :amused => Face { left: brow(80, 60), middle: brow(40, -10), right: brow(-40, -60) }
    :outraged => Face { left: brow(70, -90), middle: brow(-70, -70), right: brow(-90, 70) }
  }
}

fn brow(left: face.Height, right: face.Height) -> Brow { Brow { left, right } }
