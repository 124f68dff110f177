// The scenery for each day, which fills a 600 by 330 stage.
import ../stories/week { Day }

pub view Backdrop(day: Day) {
  match day {
    :monday => <Park/>
    :tuesday => <BusStop/>
    :wednesday => <Pub/>
    :thursday => <WaitingRoom/>
    :friday => <ComplaintsDesk/>
    :saturday => <NightTrain/>
    :sunday => <Home/>
  }
}

view Wall(top: Literal, bottom: Literal) {
  <rect width="600" height="330" fill={top}/>
  <rect y="245" width="600" height="85" fill={bottom}/>
}

view Park() {
  <Wall top="#cfe8ee" bottom="#a9cf8e"/>
  <path d="M 0 215 Q 140 150 330 205 T 600 180 V 250 H 0 Z" fill="#bfdca4"/>
  <path
    d="M 330 70 a 20 20 0 0 1 34 -18 a 26 26 0 0 1 48 4 a 16 16 0 0 1 6 30 H 338 a 9 9 0 0 1 -8 -16"
    fill="#f4fbfb"
  />
  <rect x="562" y="110" width="16" height="130" fill="#a48462"/>
  <circle cx="570" cy="80" r="62" fill="#8dbd7c"/>
  <path d="M 44 240 V 330 M 556 240 V 330" stroke="#6f6257" stroke-width="12"/>
  <path
    d="M 24 252 H 576 M 24 282 H 576 M 24 312 H 576"
    stroke="#c8925c"
    stroke-width="21"
    stroke-linecap="round"
  />
}

view BusStop() {
  <Wall top="#c3cedb" bottom="#9ea7b3"/>
  <path
    d="M 0 245 V 130 h 70 v 40 h 60 V 100 h 90 v 80 h 110 V 140 h 70 v 50 h 90 V 120 h 110 V 245 Z"
    fill="#b0bccb"
  />
  <path
    d="M 20 20 l -8 22 M 90 10 l -8 22 M 300 14 l -8 22 M 420 40 l -8 22 M 480 100 l -8 22 M 540 24 l -8 22 M 580 150 l -8 22 M 18 200 l -8 22 M 370 210 l -8 22"
    stroke="#e8eff7"
    stroke-width="2.5"
    stroke-linecap="round"
  />
  <path d="M 360 100 V 330" stroke="#6b7482" stroke-width="6"/>
  <circle cx="360" cy="84" r="29" fill="#fffdf6" stroke="#d9634a" stroke-width="7"/>
  <text x="360" y="90" text-anchor="middle" font-size="17" font-weight="bold" fill="#4b5361">
    "BUS"
  </text>
}

view Pub() {
  <Wall top="#e6c398" bottom="#96654a"/>
  <path d="M 0 245 H 600 M 335 112 H 590" stroke="#7a4f39" stroke-width="8"/>
  for i in 0..7 {
    <path
      d="M {350 + i * 33} 108 v -32 l 6 -9 v -15 h 7 v 15 l 6 9 v 32 Z"
      fill="hsl({20 + i * 67} 32% 52%)"
    />
  }
  <path d="M 345 205 h 30 l -4 37 h -22 Z" fill="#dd9a2e"/>
  <rect x="343" y="196" width="34" height="12" rx="6" fill="#fffdf6"/>
}

view WaitingRoom() {
  <Wall top="#d5e8dc" bottom="#a8c9b8"/>
  <circle cx="375" cy="70" r="32" fill="#fffdf6" stroke="#7b9a8c" stroke-width="5"/>
  <path
    d="M 375 48 V 70 l 14 9"
    fill="none"
    stroke="#5b7569"
    stroke-width="4"
    stroke-linecap="round"
  />
  <path
    d="M 566 250 q -44 -50 -26 -100 q 24 36 26 100 q -10 -80 16 -124 q 10 70 -16 124"
    fill="#76a878"
  />
  <path d="M 542 246 h 50 l -7 56 h -36 Z" fill="#cf8a66"/>
}

view ComplaintsDesk() {
  <Wall top="#ecdcc8" bottom="#c4a98d"/>
  <rect x="350" y="30" width="150" height="66" rx="8" fill="#5a4f55"/>
  <text x="425" y="53" text-anchor="middle" font-size="13" fill="#ecdcc8">"NOW SERVING"</text>
  <text x="425" y="84" text-anchor="middle" font-size="28" font-family="monospace" fill="#ff9a7a">
    "0004"
  </text>
  <path
    d="M 325 240 h 56 M 329 231 h 56 M 323 222 h 56 M 328 213 h 56 M 324 204 h 56"
    stroke="#fffdf6"
    stroke-width="7"
  />
}

view NightTrain() {
  <Wall top="#6c6590" bottom="#8f4f62"/>
  <rect
    x="30"
    y="26"
    width="540"
    height="190"
    rx="30"
    fill="#2f3560"
    stroke="#a59cc4"
    stroke-width="7"
  />
  <path d="M 385 52 a 26 26 0 1 0 22 42 a 24 24 0 0 1 -22 -42" fill="#fbeab0"/>
  <path
    d="M 330 56 h 0 M 450 60 h 0 M 520 84 h 0 M 545 52 h 0 M 355 135 h 0 M 540 150 h 0 M 56 56 h 0"
    stroke="#fbeab0"
    stroke-width="4"
    stroke-linecap="round"
  />
}

view Home() {
  <Wall top="#f3dcd2" bottom="#e0b9aa"/>
  <path d="M 0 122 H 600" stroke="#eed1c5" stroke-width="245" stroke-dasharray="24 30"/>
  <rect x="8" y="226" width="584" height="130" rx="44" fill="#7fa3a8"/>
  <rect x="335" y="44" width="84" height="66" fill="#fffdf6" stroke="#a8794f" stroke-width="7"/>
  <path
    d="M 348 82 q 8 -12 16 -4 M 369 72 q 8 -8 16 0 M 390 78 q 8 -8 16 4"
    fill="none"
    stroke="#8b7f86"
    stroke-width="4"
    stroke-linecap="round"
  />
}
