// The replay: each sentence beside the face that the visitor saw when they looked up.
import ../art/head { Badge, badge_box }
import ../rules/expression { Expression, read_face }
import ../rules/face { ticks_per_second }
import ../rules/replay { Fault, fault_at, judged_by }
import ../rules/script { Word }
import ../rules/visit { Glance }
import ../state/theater
import ../state/workshop
import ./cues { MarkedWord }

const far_down = 100_000

fn row_id(index: Size) -> HtmlName { "replay-row-{index}" }

// Showing the whole panel first brings the brows that are beside it into view too.
pub fn show_row(index: Size) {
  Window.scroll_into_view("replay")
  Window.scroll_into_view(row_id(index))
}

pub view Transcript() {
  live judged = judged_by(theater.visit, theater.heard_until)

  // On a wide screen the rows scroll, and each new one would otherwise arrive out of sight.
  task follow_new_rows {
    run while theater.is_playing and theater.heard_until < theater.last_tick
    restart on @judged

    Window.scroll("replay-rows", 0, far_down)
  }

  <section id="replay" class="panel" aria-label="The replay">
    <header>
      <h2>"The replay"</h2>
      <p>"Each word is underlined in the color of the look that it met."</p>
      <ul class="key" aria-label="Key to the underlines">
        for look in Expression.all { <li data-tone={look}>{look.name}</li> }
        <li class="faint" data-tone="delighted">"faded if faint"</li>
      </ul>
    </header>
    if @judged == 0 and theater.day != :sunday {
      <p class="nothing-yet">
        "Press Play. After each sentence {theater.visitor.name} will look up, and judge whatever "
        "the eyebrows happen to be doing."
      </p>
    }
    <ol id="replay-rows" key={(theater.day, theater.visitor_index)}>
      for index in 0..@judged { <Row index={index}/> }
    </ol>
  </section>
}

view Row(index: Size) {
  line = theater.visit.script.lines.get(index) else return
  glance = theater.visit.glances[index]
  seen = read_face(glance.robot.face).label()

  <li
    id={row_id(index)}
    class="moment"
    class.current={theater.line_index == index}
    data-verdict={glance.verdict}
  >
    <button
      class="plain"
      aria-label="Go to sentence {index + 1}"
      on.click={
        theater.seek(line.glance)
        workshop.select(glance.robot.mood)
      }
    >
      <svg viewBox={badge_box} aria-hidden="true"><Badge shown={glance.robot.face}/></svg>
      <span class="verdict">{glance.verdict.label}</span>
    </button>
    <div>
      <p class="sentence">
        for i, word in line.words key i { <SpokenWord word={word}/> }
      </p>
      <p class="reading">
        "{theater.visitor.name} was {glance.feeling.label}, and the robot looked " <b>{seen}</b>"."
      </p>
      if fault_at(workshop.design, theater.visit, index) is some(fault) {
        <p class="advice">{explain(fault, glance)}</p>
      }
      if theater.pinned_glances?.get(index) is some(pinned) and pinned.verdict != glance.verdict {
        <PinnedGlance glance={pinned}/>
      }
    </div>
  </li>
}

view PinnedGlance(glance: Glance) {
  <p class="pinned">
    <svg viewBox={badge_box} aria-hidden="true"><Badge shown={glance.robot.face}/></svg>
    <span>
      "The pinned robot looked {read_face(glance.robot.face).label()}: "
      <b>{glance.verdict.label}</b>
    </span>
  </p>
}

// The space after a word is underlined with it, so that the line is unbroken.
view SpokenWord(word: Word) {
  frame = theater.visit.frames.get(word.ends) else return
  reading = read_face(frame.face)

  <span class="spoken" class.faint={reading.is_faint()} data-tone={reading.expression}>
    <MarkedWord word={word}/>
    if word.has_space_after { " " }
  </span>
}

fn explain(fault: Fault, glance: Glance) -> Text {
  mood = workshop.design.mood(glance.robot.mood)
  hoped_for = glance.feeling.hopes_for.name
  match fault {
    :late(ticks, from) =>
      "“{mood.name}” was the right mood, but the brows were {seconds(ticks)} late, "
        + "coming from “{workshop.design.mood(from).name}”."
    :faint_pose => "The pose for “{mood.name}” is too faint to convince."
    :no_arrow(cue) => "It should look {hoped_for}, but “{mood.name}” has no arrow for {cue.label}."
    :wrong_mood => "It should look {hoped_for}, but its mood was “{mood.name}”."
  }
}

// This rounds up, so that a near miss isn't said to be 0.0 seconds late.
fn seconds(ticks: Int) -> Text {
  tenths = (ticks * 10).ceil_div(ticks_per_second)
  "{tenths / 10}.{tenths % 10} seconds"
}
