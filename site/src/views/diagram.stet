// The diagram of moods and arrows.
import icons { Icon }
import ../art/head { Badge }
import ../rules/design { Exit, Mood, MoodId, board_height, board_width }
import ../rules/layout { Curve, Link, Point, card_half_height, card_half_width }
import ../state/theater
import ../state/workshop
import ./cues { icon_of }

const token_spacing = 28.0

live links = layout.links_in(workshop.design)

pub view Diagram() {
  <div class="scroller">
    <svg
      class="board"
      viewBox="0 0 {board_width} {board_height}"
      role="group"
      aria-label="Moods and arrows"
    >
      for link in @links key (link.from, link.to) {
        <g class="link" class.outgoing={link.from == workshop.selected}>
          <Arrow curve={link.curve}/>
        </g>
      }
      for id, mood in workshop.design.moods key id { <Card id={id} mood={mood}/> }
      for link in @links key (link.from, link.to) { <LinkTokens link={link}/> }
    </svg>
  </div>
}

view Card(id: MoodId, mood: Mood) {
  <g
    class="mood"
    class.active={theater.frame.mood == id}
    transform="translate({mood.spot.x} {mood.spot.y})"
    role="button"
    tabindex="0"
    aria-label="Mood {mood.name}"
    aria-pressed={workshop.selected == id}
    on.focus={workshop.select(id)}
  >
    <rect
      class="glow"
      x={-card_half_width}
      y={-card_half_height}
      width={card_half_width * 2.0}
      height={card_half_height * 2.0}
      rx="14"
    />
    <rect
      class="mood-card"
      x={-card_half_width}
      y={-card_half_height}
      width={card_half_width * 2.0}
      height={card_half_height * 2.0}
      rx="14"
    />
    <g transform="translate(0 -11) scale(0.215)"><Badge shown={mood.pose}/></g>
    <text class="name" class.long={mood.name.char_count() > 10} y="35">{mood.name}</text>
    if workshop.design.start == id {
      <g class="start" transform="translate(0 {-card_half_height - 6.0})">
        <rect x="-25" y="-9" width="50" height="18" rx="9"/>
        <text y="4">"START"</text>
      </g>
    }
  </g>
}

view Arrow(curve: Curve) {
  (from, control, to) = (curve.from, curve.control, curve.to)

  <path class="shaft" d="M {from.x} {from.y} Q {control.x} {control.y} {to.x} {to.y}"/>
  <path
    class="tip"
    d="M 1 0 l -13 -6 v 12 Z"
    transform="translate({to.x} {to.y}) rotate({curve.final_degrees()})"
  />
}

view LinkTokens(link: Link) {
  for i, cue in link.cues key cue {
    offset = (F64(i) - F64(link.cues.size - 1) / 2.0) * token_spacing
    <Token exit={Exit { from: link.from, cue }} at={link.curve.beside_middle(offset)}/>
  }
}

view Token(exit: Exit, at: Point) {
  <g
    class="token"
    data-from={exit.from}
    data-tone={exit.cue}
    data-tip="On {exit.cue.label}"
    transform="translate({at.x} {at.y})"
  >
    <circle r="13"/>
    <g transform="scale(0.72) translate(-12 -12)"><Icon name={icon_of(exit.cue)}/></g>
  </g>
}
