// Which visitors each day brings and which have been heard, and how the design rates with them.
// Stars aren't saved. They're worked out afresh, so a change for Friday's sake can cost Monday one.
import json { Json }
import storage
import ../rules/design { Design }
import ../rules/feeling { Verdict }
import ../rules/rating { Report, rate }
import ../rules/script { Script }
import ../rules/visit { Visit }
import ../stories/sunday { stand_in }
import ../stories/visitors { Visitor, first_seed, visitors_on }
import ../stories/week { Day, workdays }
import ./notebook
import ./workshop

// A crowd is known by its seed, and each visitor by their index in it. `kept` is the last crowd
// that was sent away after being heard out.
data Shift is Json { seed: u32 = first_seed, heard: Set<Int> = Set(), kept: u32? = none }
data Diary is Json { shifts: Map<Day, Shift> = Map() }

fn Shift.seed_if_heard_out(self, day: Day) -> u32? {
  for index in 0..day.plots().size {
    if not @heard.has(index) { return none }
  }

  @seed
}

live store = storage.slot("diary", Diary {})
live seeds = workdays.map(day => @store.value.shifts.get(day)?.seed else first_seed)
live crowds = workdays.map(day => visitors_on(day, @seeds[Int(day)]))
live rated_scripts = workdays.map(scripts_if_rated)
live reports = reports_for(workshop.design)

pub live is_unreadable = @store.is_unreadable
pub live total_stars = stars_in(@reports)

pub fn crowd(day: Day) -> List<Visitor> {
  if day == :sunday { [stand_in(notebook.story)] } else { @crowds[Int(day)] }
}

// This is none until all of the day's visitors have been heard, and always on Sunday.
pub fn report(day: Day) -> Report? {
  if day == :sunday { none } else { @reports[Int(day)] }
}

// The player's own story holds no surprises, so it counts as heard.
pub fn has_heard(day: Day, visitor_index: Int) -> Bool {
  day == :sunday or (@store.value.shifts.get(day)?.heard.has(visitor_index) else false)
}

// The first of a day's visitors who is still waiting.
pub fn first_waiting(day: Day) -> Int? {
  List.filled_by(crowd(day).size, index => index).first_where(index => not has_heard(day, index))
}

pub fn verdicts_of(visitor: Visitor) -> List<Verdict> {
  Visit(workshop.design, visitor.script).verdicts()
}

fn scripts_if_rated(day: Day) -> List<Script>? {
  if first_waiting(day) is not none { return none }
  crowd(day).map(visitor => visitor.script)
}

fn reports_for(robot: Design) -> List<Report?> {
  @rated_scripts.map(scripts => rate(robot, try scripts))
}

fn stars_in(rated: [Report?]) -> Int { rated.sum(report => report?.stars else 0) }

// What any robot would earn on the days that are rated.
pub fn stars_for(robot: Design) -> Int { stars_in(reports_for(robot)) }

pub fn mark_heard(day: Day, visitor_index: Int) {
  if has_heard(day, visitor_index) { return }
  @store.change(it => {
    _ = it.shifts.get_or_insert(day, Shift {}).heard.add(visitor_index)
  })
}

pub fn invite_others(day: Day) {
  seed = u32(Random.below(1_000_000_000))
  @store.change(it => {
    edit shift = it.shifts.get_or_insert(day, Shift {})
    shift = Shift { seed, kept: shift.seed_if_heard_out(day) else shift.kept }
  })
}

pub fn keeps_a_crowd(day: Day) -> Bool { @store.value.shifts.get(day)?.kept is not none }

pub fn invite_back(day: Day) {
  heard = Set.of(List.filled_by(day.plots().size, index => Int(index)))
  @store.change(it => {
    if edit it.shifts.get(day) is some(shift) and shift.kept is some(seed) {
      shift = Shift { seed, heard, kept: shift.seed_if_heard_out(day) }
    }
  })
}
