// The whole week's verdicts, each of which leads to its glance.
import widgets/list_keys
import ../rules/design { MoodId }
import ../rules/feeling { Verdict }
import ../rules/marks { Flag, Mark, Position }
import ../rules/slow_turns { SlowTurn }
import ../state/diary
import ../state/overview
import ../state/pin
import ../state/theater
import ../state/workshop
import ../stories/week { Day, workdays }
import ./transcript { show_row }

pub view Week() {
  <section class="panel week" aria-label="The week">
    <div class="verdicts">
      <header><h2>"The week"</h2><Key/></header>
      for day in workdays {
        <div class="workday" role="group" aria-label={day.label}>
          <h3>{day.label[..3]}</h3>
          for visitor_index, visitor in diary.crowd(day) key visitor_index {
            <Caller day={day} visitor_index={visitor_index} name={visitor.name}/>
          }
        </div>
      }
    </div>
    <SlowTurns/>
  </section>
}

fn go_to(at: Position, mood: MoodId) {
  theater.go_to_glance(at)
  workshop.select(mood)
  show_row(at.line)
}

fn letter_for(verdict: Verdict) -> Text { verdict.label[..1] }

view Key() {
  <ul class="key" aria-label="Key to the marks">
    for verdict in Verdict.all {
      <li>
        <span class="sample" data-verdict={verdict}>{letter_for(verdict)}</span>{verdict.label}
      </li>
    }
    if pin.robot is not none {
      for flag in Flag.all {
        <li><span class="flag" data-flag={flag}></span>"{flag.name}"</li>
      }
    }
  </ul>
}

view Caller(day: Day, visitor_index: Int, name: Str) {
  live marks =
    overview.marks.filter(mark => (mark.at.day, mark.at.visitor_index) == (day, visitor_index))

  <div class="caller" class.on-stage={(theater.day, theater.visitor_index) == (day, visitor_index)}>
    <span class="caller-name">{name}</span>
    if @marks.is_empty() {
      <small>"waiting"</small>
    } else {
      <Marks label="{name} on {day.label}" marks={@marks}/>
    }
  </div>
}

fn id_of(at: Position) -> HtmlName { "mark-{at.day.name}-{at.visitor_index}-{at.line}" }

fn verdicts_of(mark: Mark) -> Text {
  (some(flag), some(pinned)) = (mark.flag(), mark.pinned) else return mark.verdict.label
  "{mark.verdict.label}, {flag.name} than the pinned robot's {pinned.label}"
}

// Tab stops once at each story, and the arrow keys move along it.
view Marks(label: Str, marks: [Mark]) {
  var tab_stop: Size = 0

  fn use_key(line: Size, event: KeyEvent) {
    move = list_keys.move_for(event.key, :row) else return
    next = list_keys.item_after(move, line, marks.size, :stop, _ => true) else return
    event.prevent_default()
    Window.focus(id_of(marks[next].at))
  }

  <div class="marks" role="toolbar" aria-label={label}>
    for line, mark in marks key line {
      <button
        id={id_of(mark.at)}
        class="plain mark"
        data-verdict={mark.verdict}
        tabindex={if line == @tab_stop { 0 } else { -1 }}
        aria-label="{label}, sentence {line + 1}: {verdicts_of(mark)}"
        data-tip={verdicts_of(mark)}
        aria-current={theater.position == mark.at}
        on.focus={@tab_stop = line}
        on.keydown={use_key(line, event)}
        on.click={go_to(mark.at, mark.mood)}
      >
        {letter_for(mark.verdict)}
        if mark.flag() is some(flag) { <span class="flag" data-flag={flag}></span> }
      </button>
    }
  </div>
}

view SlowTurns() {
  <section class="slow-turns" aria-label="Slow turns">
    <header>
      <h3>"Slow turns"</h3>
      if not overview.slow_turns.is_empty() { <small>"Choose one to see it."</small> }
    </header>
    if overview.marks.is_empty() {
      <p>"None yet. Hear a story to its end."</p>
    } else if overview.slow_turns.is_empty() {
      <p>"None. No glance was lost to late brows."</p>
    }
    <ol>
      for turn in overview.slow_turns key (turn.from, turn.to) {
        <li>
          <button class="plain" on.click={go_to(overview.marks[turn.first].at, turn.from)}>
            {describe(turn)}
          </button>
        </li>
      }
    </ol>
  </section>
}

fn describe(turn: SlowTurn) -> Text {
  (from, to) = (workshop.design.mood(turn.from).name, workshop.design.mood(turn.to).name)
  glances = turn.glances.with_noun("glance", "glances")
  "{from} to {to}: {glances}, {turn.points_lost.with_noun("point", "points")} lost"
}
