// The robot and its visitor, as they are at the playhead.
import ../art/backdrop { Backdrop }
import ../art/head { Head }
import ../art/person { Person }
import ../rules/expression { read_face }
import ../rules/feeling { Feeling }
import ../rules/script { Line }
import ../state/theater
import ../state/workshop
import ../stories/remarks { remark }
import ./cues { MarkedWord }
import ./queue { Farewell }

pub view Stage() {
  live line = theater.line_index.map(i => theater.visit.script.lines[i])
  live is_silence = @line?.words.all(word => word.cue == :pause) else false
  live is_waiting = theater.is_playing and theater.scene.is_waiting
  live is_talking =
    theater.is_playing and theater.scene.reaction is none and not @is_silence and not @is_waiting
  live feeling = theater.line_index.map(i => theater.visit.glances[i].feeling) else Feeling.settled
  live look = read_face(theater.scene.face).label()

  <div class="scene">
    <svg viewBox="0 0 600 330" role="img" aria-label="The robot looks {@look}">
      <Backdrop day={theater.day}/>
      <Robot/>
      <g transform="translate(468 182)">
        <Person
          looks={theater.visitor.looks}
          feels={@feeling.hopes_for}
          is_talking={@is_talking}
          verdict={theater.scene.reaction?.verdict}
        />
      </g>
    </svg>
    if theater.scene.reaction is some(latest) and theater.line_index is some(i) {
      <p class="remark" data-verdict={latest.verdict}>{remark(latest, i)}</p>
    }
    if @is_waiting {
      <p class="held-up">"Waiting for the brows to catch up with your edit…"</p>
    }
  </div>
  <p class="caption">
    if theater.visit.script.lines.is_empty() {
      <span class="waiting">"There's nothing to tell yet."</span>
    } else if theater.tick == theater.last_tick {
      <Farewell/>
    } else if @line is some(current) {
      <Caption line={current}/>
    } else {
      <span class="waiting">"{theater.visitor.name} has something to tell the robot."</span>
    }
  </p>
}

// The lamp and the chest show the mood, which the visitor takes no notice of.
view Robot() {
  live mood = workshop.design.mood(theater.mood)

  <g class="robot" transform="translate(172 160)" data-tone={read_face(@mood.pose).expression}>
    <path class="metal" d="M 0 -90 V -124"/>
    <circle class="lamp" cy="-130" r="12"/>
    <rect class="neck" x="-30" y="96" width="60" height="30"/>
    <rect class="body" x="-112" y="116" width="224" height="90" rx="28"/>
    <rect class="lamp" x="-78" y="130" width="156" height="30" rx="8"/>
    <text class="mood-name" y="151">{@mood.name}</text>
    <g transform="scale(0.8)"><Head shown={theater.scene.face} gaze={9}/></g>
  </g>
}

// Words that are still to come take up their room, so that the others don't move as they appear.
// A word's space is outside its box, which would otherwise drop it.
view Caption(line: Line) {
  <span>
    for i, word in line.words key i {
      <span class="word" class.unsaid={theater.tick < word.ends}>
        <MarkedWord word={word}/>
      </span>
      if word.has_space_after { " " }
    }
  </span>
}
