// The diagram of moods and arrows. Each mood has one token for each cue, which is either in its
// tray or on an arrow.
import icons { Icon }
import ../art/head { Badge }
import ../rules/cue { Cue }
import ../rules/design { Exit, Mood, MoodId, board_height, board_width }
import ../rules/layout {
  Curve, Point, card_half_height, card_half_width, point_at, token_radius, tray_half_height,
  tray_half_width,
}
import ../rules/links { links_in }
import ../state/dragging { Grip }
import ../state/theater
import ../state/workshop
import ./cues { icon_of }

const nudge = 10.0
const card_outline = rounded_box(card_half_width, card_half_height, 14.0)
const name_half_width = card_half_width - 3.0

fn rounded_box(half_width: F64, half_height: F64, radius: F64) -> Text {
  (x, y) = (half_width - radius, half_height - radius)
  "M {-x} {-half_height} H {x} q {radius} 0 {radius} {radius} V {y} q 0 {radius} {-radius} {radius} "
    + "H {-x} q {-radius} 0 {-radius} {-radius} V {-y} q 0 {-radius} {radius} {-radius}"
}

live drawn = links_in(dragging.preview)

// A press on a card or a token leaves its grip here, and then bubbles up to the board.
var pressed: Grip? = none

fn on_board(event: PointerEvent) -> Point {
  scale = F64(board_width) / max(1.0, event.width)
  Point { x: event.x * scale, y: event.y * scale }
}

fn press(event: PointerEvent) {
  grip = replace(edit @pressed, none) else return
  if event.button == 0 { dragging.grab(grip, event.id, on_board(event)) }
}

// A finger on the bare board scrolls the page, and one that holds something is kept from doing so.
pub view Diagram() {
  <div class="scroller">
    <svg
      class="board"
      class.holding={dragging.carried is not none}
      viewBox="0 0 {board_width} {board_height}"
      role="group"
      aria-label="Moods and arrows"
      tabindex="-1"
      on.pointerdown={press(event)}
      on.pointermove={dragging.move(event.id, on_board(event))}
      on.pointerup={dragging.release(event.id)}
      on.pointercancel={dragging.cancel()}
      on.touchstart={if dragging.is_holding { event.prevent_default() }}
    >
      for link in @drawn key (link.from, link.to) {
        <g
          class="link"
          class.taken={theater.latest_turn == (link.from, link.to)}
          class.outgoing={link.from == workshop.selected}
        >
          <Arrow curve={link.curve}/>
          for token in link.tokens {
            if token.tether is some(knot) {
              <path class="tether" d="M {knot.x} {knot.y} L {token.at.x} {token.at.y}"/>
              <circle class="knot" cx={knot.x} cy={knot.y} r="3.5"/>
            }
          }
        </g>
      }
      for id, mood in dragging.preview.moods key id { <Card id={id} mood={mood}/> }
      for link in @drawn key (link.from, link.to) {
        for token in link.tokens {
          <Token exit={Exit { from: link.from, cue: token.cue }} at={token.at}/>
        }
      }
      <Tray id={workshop.selected}/>
      if dragging.carried is some((exit, at)) { <Carried exit={exit} at={at}/> }
    </svg>
  </div>
}

fn use_key(id: MoodId, event: KeyEvent) {
  match event.key {
    "ArrowLeft" => workshop.nudge_mood(id, -nudge, 0.0)
    "ArrowRight" => workshop.nudge_mood(id, nudge, 0.0)
    "ArrowUp" => workshop.nudge_mood(id, 0.0, -nudge)
    "ArrowDown" => workshop.nudge_mood(id, 0.0, nudge)
    "Enter" | " " => workshop.select(id)
    "Delete" | "Backspace" if workshop.selected == id => workshop.remove_mood(id)
    else => return
  }

  event.prevent_default()
}

view Card(id: MoodId, mood: Mood) {
  <g
    class="mood"
    class.active={theater.mood == id}
    class.target={dragging.landing == :on_mood(id)}
    transform="translate({mood.spot.x} {mood.spot.y})"
    role="button"
    tabindex="0"
    aria-label="Mood {mood.name}"
    aria-pressed={workshop.selected == id}
    on.pointerdown={@pressed = :mood(id)}
    on.click={workshop.select(id)}
    on.keydown={use_key(id, event)}
  >
    <path class="glow" d={card_outline}/>
    <path class="mood-card" d={card_outline}/>
    <g transform="translate(0 -11) scale(0.215)"><Badge shown={mood.pose}/></g>

    // SVG's own text can't wrap, and how wide a name is depends on its letters and the font.
    <foreignObject x={-name_half_width} y="17" width={2.0 * name_half_width} height="27">
      <div class="name" class.long={mood.name.char_count() > 10}>{mood.name}</div>
    </foreignObject>
    if workshop.design.start == id {
      <g class="start" transform="translate(0 {-card_half_height - 6.0})">
        <rect x="-25" y="-9" width="50" height="18" rx="9"/>
        <text y="4">"START"</text>
      </g>
    }
  </g>
}

view Arrow(curve: Curve) {
  (from, control, to) = (curve.from, curve.control, curve.to)

  <path class="shaft" d="M {from.x} {from.y} Q {control.x} {control.y} {to.x} {to.y}"/>
  <path
    class="tip"
    d="M 1 0 l -13 -6 v 12 Z"
    transform="translate({to.x} {to.y}) rotate({curve.final_degrees()})"
  />
}

view Tray(id: MoodId) {
  mood = dragging.preview.moods.get(id) else return
  center = layout.tray_center(mood.spot)

  <rect
    class="tray"
    x={center.x - tray_half_width}
    y={center.y - tray_half_height}
    width={2.0 * tray_half_width}
    height={2.0 * tray_half_height}
    rx={tray_half_height}
  />
  for cue in Cue.all {
    (exit, at) = (Exit { from: id, cue }, layout.tray_place(mood.spot, cue))
    <circle class="socket" cx={at.x} cy={at.y} r="6"/>
    if not workshop.design.arrows.has(exit) { <Token exit={exit} at={at}/> }
  }
}

view Token(exit: Exit, at: Point) {
  <g
    class="token"
    class.lifted={dragging.carried?.0 == exit}
    data-from={exit.from}
    data-tone={exit.cue}
    data-tip={if dragging.carried is none { "On {exit.cue.label}" } else { none }}
    on.pointerdown={@pressed = :token(exit)}
  >
    <Disc cue={exit.cue} at={at}/>
  </g>
}

view Disc(cue: Cue, at: Point) {
  <g class="disc" data-tone={cue} transform="translate({at.x} {at.y})">
    <circle r={token_radius}/>
    <g transform="scale(0.72) translate(-12 -12)"><Icon name={icon_of(cue)}/></g>
  </g>
}

view Carried(exit: Exit, at: Point) {
  source = workshop.design.moods.get(exit.from) else return
  from = layout.card_edge(point_at(source.spot), at)

  <g class="carried">
    if dragging.landing is some(:new_mood(spot)) and not workshop.is_full {
      <g transform="translate({spot.x} {spot.y})">
        <path class="ghost-card" d={card_outline}/>
      </g>
    }
    <path class="shaft" d="M {from.x} {from.y} L {at.x} {at.y}"/>
    <Disc cue={exit.cue} at={at}/>
  </g>
}
