// The days of the week, and how the robot is doing on the one that's chosen.
import icons { Icon }
import widgets/tabs
import ../rules/rating { Report, Stars, star_marks }
import ../state/diary
import ../state/theater
import ../stories/week { Day, workdays }

pub view Days() {
  <tabs.Tabs
    id="days"
    class="days"
    aria-label="Days"
    items={Day.all}
    selected={theater.day}
    on.select={theater.go_to_day(value)}
  >
    view label(day) {
      <span class="day">
        {day.label[..3]}
        if day == :sunday {
          <span class="day-off">"yours"</span>
        } else {
          <StarRow earned={diary.report(day)?.stars}/>
        }
      </span>
    }
  </tabs.Tabs>
}

view StarRow(earned: Stars?) {
  live filled = earned else 0

  <span
    class="stars"
    class.unrated={earned is none}
    role="img"
    aria-label={earned?.with_noun("star", "stars") else "not rated yet"}
  >
    for place in 0..star_marks.size { <span class.earned={place < @filled}>"★"</span> }
  </span>
}

pub view Briefing() {
  <div class="briefing">
    <p class="brief"><b>"{theater.day.label}: {theater.day.place}. "</b>{theater.day.briefing()}</p>
    if theater.day != :sunday { <Rating/> }
  </div>
}

view Rating() {
  <div class="report" role="status">
    if diary.report(theater.day) is some(report) {
      <StarRow earned={report.stars}/>
      <p>
        <b>"{report.sympathy}% sympathy"</b><small>{next_goal(report, diary.total_stars)}</small>
      </p>
    } else {
      <StarRow earned={none}/>
      <p><b>"Not rated yet"</b><small>"Hear all three visitors out."</small></p>
    }
  </div>

  // New visitors comes last, so that the other button doesn't appear under a second click.
  <div class="invitations">
    if diary.keeps_a_crowd(theater.day) {
      <button class="ghost" on.click={theater.invite_back()}>
        <Icon name={icons.history}/>"Previous visitors"
      </button>
    }
    <button class="ghost" on.click={theater.invite_others()}>
      <Icon name={icons.dices}/>"New visitors"
    </button>
  </div>
}

fn next_goal(report: Report, total_stars: Int) -> Text {
  if total_stars == star_marks.size * workdays.size {
    return "A perfect week. It really seems to care."
  }

  mark = star_marks.get(report.stars) else return "Full marks. Keep them all week!"
  if report.stars == 0 or report.hurts == 0 { return "The next star is at {mark}%." }
  if report.sympathy < mark { return "For another star, reach {mark}% and hurt nobody." }
  "For another star, hurt nobody."
}
