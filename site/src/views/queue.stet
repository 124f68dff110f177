// The day's visitors, and what happens when one has finished.
import icons { Icon }
import widgets/tabs
import ../art/person { Person }
import ../rules/feeling { Verdict }
import ../rules/rating { star_marks, sympathy }
import ../state/diary
import ../state/theater
import ../stories/week { Day }

pub view Queue() {
  <tabs.Tabs
    id="visitors"
    class="queue"
    aria-label="Visitors"
    items={List.filled_by(theater.visitors.size, index => Int(index))}
    selected={theater.visitor_index}
    on.select={theater.call_visitor(value)}
  >
    view label(index) { <Portrait index={index}/> }
  </tabs.Tabs>
}

view Portrait(index: Int) {
  visitor = theater.visitors.get(index) else return
  verdicts = if diary.has_heard(theater.day, index) {
    some(diary.verdicts_of(visitor))
  } else {
    none
  }

  parting = verdicts.map(it => parting_of(it))

  <span class="portrait">
    <svg viewBox="-82 -82 164 164" aria-hidden="true">
      <Person
        looks={visitor.looks}
        feels={if parting == :touched { :delighted } else { :attentive }}
        verdict={parting}
      />
    </svg>
    <span class="who">{visitor.name}</span>
    <small class="standing" data-verdict={parting}>
      if verdicts is some(heard) { "{sympathy(heard)}%" } else { "waiting" }
    </small>
  </span>
}

// One hurtful look is what a visitor will remember.
fn parting_of(verdicts: [Verdict]) -> Verdict {
  if verdicts.has(:hurt) { return :hurt }
  if sympathy(verdicts) >= star_marks[2] { return :touched }
  if sympathy(verdicts) >= star_marks[0] { :close } else { :puzzled }
}

table farewell(parting: Verdict) -> Str {
  :touched => "leaves feeling understood."
  :close   => "leaves feeling a little better."
  :puzzled => "leaves wondering if it was plugged in."
  :hurt    => "leaves, and won't be back."
}

pub view Farewell() {
  <span class="farewell">
    <i>"{theater.visitor.name} {farewell(parting_of(theater.visit.verdicts()))}"</i>
    if diary.first_waiting(theater.day) is some(index) {
      <button
        on.click={
          theater.call_visitor(index)
          theater.play_or_pause()
        }
      >
        "Next: {theater.visitors[index].name}"<Icon name={icons.arrow_right}/>
      </button>
    } else if Day.all.get(Int(theater.day) + 1) is some(tomorrow) {
      <button on.click={theater.go_to_day(tomorrow)}>
        "On to {tomorrow.label}"<Icon name={icons.arrow_right}/>
      </button>
    }
  </span>
}
