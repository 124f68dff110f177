// The robot's head, which is drawn around the origin of whichever <svg> it's put in.
import ../rules/expression { read_face }
import ../rules/face { Face, Height, Place }

// How far a brow's end moves in the drawing for each step of its motor.
pub const units_per_step = 0.44
const resting_y = -46.0
const half_brow = 34.0

pub fn height_to_y(height: Height) -> F64 { resting_y - F64(height) * units_per_step }

// Where a brow's left and right ends are.
pub table slots(place: Place) -> (F64, F64) {
  :left   => (-94.0 - half_brow, -94.0 + half_brow)
  :middle => (-half_brow, half_brow)
  :right  => (94.0 - half_brow, 94.0 + half_brow)
}

// A brow's arch never changes, so no part of it moves faster than its ends do.
pub fn brow_path(shown: Face, place: Place) -> Text {
  (left, right) = slots(place)
  (left_y, right_y) = (height_to_y(shown.brow(place).left), height_to_y(shown.brow(place).right))
  arch_y = (left_y + right_y) / 2.0 - 13.0
  "M {left} {left_y.to_fixed(2)} Q {(left + right) / 2.0} {arch_y.to_fixed(2)} {right} {right_y.to_fixed(2)}"
}

// `gaze` moves the pupils to the right.
pub view Head(shown: Face, gaze: Int = 0) {
  <g class="head">
    <rect class="ear" x="-176" y="-20" width="352" height="70" rx="14"/>
    <rect class="plate" x="-158" y="-122" width="316" height="252" rx="46"/>
    for place in Place.all {
      (left, right) = slots(place)
      <path class="slot" d="M {left} -90 v 88 M {right} -90 v 88"/>
    }
    <Eyes gaze={gaze}/>
    <rect class="grille" x="-42" y="86" width="84" height="22" rx="11"/>
    <path class="bars" d="M -21 87 v 20 M 0 87 v 20 M 21 87 v 20"/>
    <Brows shown={shown}/>
  </g>
}

// The `viewBox` of a picture that holds just a Badge.
pub const badge_box = "-165 -130 330 268"

// A small head, in the color of the expression that people would see on it.
pub view Badge(shown: Face) {
  <g class="badge-head" data-tone={read_face(shown).expression}>
    <rect class="plate" x="-158" y="-122" width="316" height="252" rx="60"/>
    <circle class="pupil" cx="-84" cy="52" r="19"/>
    <circle class="pupil" cx="84" cy="52" r="19"/>
    <path class="bars" d="M -26 92 h 52"/>
    <Brows shown={shown}/>
  </g>
}

view Eyes(gaze: Int) {
  for x in [-88, 88] {
    <g transform="translate({x} 52)">
      <g class="eye">
        <circle class="white" r="31"/>
        <circle class="pupil" cx={gaze} r="14"/>
        <circle class="glint" cx={gaze + 5} cy="-5" r="4"/>
      </g>
    </g>
  }
}

view Brows(shown: Face) {
  for place in Place.all {
    <path class="brow" data-place={place} d={brow_path(shown, place)}/>
  }
}
