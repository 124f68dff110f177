// Whose story is on the stage, and how far into it the playhead is.
import ../rules/face { ticks_per_second }
import ../rules/marks { Position }
import ../rules/playback { Scene, next_scene, scene_at }
import ../rules/replay
import ../rules/visit { Visit }
import ../stories/visitors { Visitor }
import ../stories/week { Day }
import ./diary
import ./history
import ./pin
import ./workshop

// Play and Pause go between `playing` and `paused`. Whatever else stops a story parks it.
type Playhead =
  // The story is stopped, and the stage is just as the replay has it at this tick.
  | parked(tick: Int)
  // The story is going on. After an edit, this scene is behind the replay until it catches up.
  | playing(Scene)
  // The story is stopped with the brows where they had got to, so that going on makes no jump.
  | paused(Scene)

// Someone who comes back picks up where they left off.
pub var day = Day.all.first_where(it => diary.first_waiting(it) is not none) else Day.monday
pub var visitor_index = diary.first_waiting(@day) else 0
var playhead = Playhead.parked(0)

// The latest tick that has been reached since this story was put on.
var furthest = 0

// The day's visitors, as they were when this story was put on.
var visitors_at_start: List<Visitor> = []

pub live visitors = diary.crowd(@day)
pub live visitor = @visitors[@visitor_index]
pub live visit = Visit(workshop.design, @visitor.script)
pub live pinned_glances = pin.robot.map(robot => Visit(robot, @visitor.script).glances)
pub live last_tick = @visit.frames.size - 1
pub live is_playing = @playhead is :playing(_)

// A story may change for a shorter one a moment before it's put on afresh.
pub live tick = min(@playhead.tick(), @last_tick)
pub live mood = @visit.frames[@tick].mood

pub live scene = match @playhead {
  :parked(_) => scene_at(@visit, @tick)
  :playing(reached) | :paused(reached) => reached
}

// The replay gives nothing away beyond this tick.
pub live heard_until = if diary.has_heard(@day, @visitor_index) {
  @last_tick
} else {
  min(@furthest, @last_tick)
}

pub live line_index = replay.line_at(@visit, @tick)

pub live position =
  @line_index.map(line => Position { day: @day, visitor_index: @visitor_index, line })

// The moods that the robot went from and to, if it has changed its mood in the last second.
pub live latest_turn = replay.latest_turn(@visit, @tick, ticks_per_second)

fn Playhead.tick(self) -> Int {
  match self {
    :parked(at) => at
    :playing(reached) | :paused(reached) => reached.tick
  }
}

// A late timer slows the story down and never skips a tick, so the brows can't seem to jump.
task run_clock {
  run while @is_playing

  while @tick < @last_tick {
    await sleep(1s / ticks_per_second)
    move_playhead(:playing(next_scene(@visit, @scene)))
  }

  park()
}

task stop_for_replacements {
  restart on workshop.replacements, history.outside_changes

  park()
}

// A story that isn't playing shows what would have happened by now.
task show_edits_while_paused {
  restart on workshop.design

  if not @is_playing { park() }
}

// The visitors also change when Sunday's story is rewritten, or another tab invites some. A change
// that's made here has put its story on already, and may have gone on to a glance.
task follow_new_visitors {
  restart on @visitors

  if @visitors != @visitors_at_start { put_on(@day, @visitor_index) }
}

fn park() { @playhead = :parked(@tick) }

// Puts a visitor's story on the stage, parked at its start.
fn put_on(on_day: Day, index: Int) {
  (@day, @visitor_index, @playhead, @furthest) = (on_day, index, :parked(0), 0)
  @visitors_at_start = @visitors
}

// However a tick is reached, the story has been heard up to there.
fn move_playhead(to: Playhead) {
  @playhead = to
  @furthest = max(@furthest, @tick)
  if @tick == @last_tick { diary.mark_heard(@day, @visitor_index) }
}

// At the end of a story, this plays it again.
pub fn play_or_pause() {
  from = if @tick == @last_tick { scene_at(@visit, 0) } else { copy @scene }
  @playhead = if @is_playing { :paused(from) } else { :playing(from) }
}

pub fn seek(wanted: Int) { move_playhead(:parked(wanted.clamp(0, @last_tick))) }

pub fn call_visitor(wanted: Int) {
  if wanted != @visitor_index { put_on(@day, wanted) }
}

pub fn go_to_day(wanted: Day) {
  if wanted != @day { put_on(wanted, diary.first_waiting(wanted) else 0) }
}

pub fn go_to_glance(at: Position) {
  go_to_day(at.day)
  call_visitor(at.visitor_index)
  seek(@visit.script.lines[at.line].glance)
}

pub fn invite_others() {
  diary.invite_others(@day)
  put_on(@day, 0)
}

pub fn invite_back() {
  diary.invite_back(@day)
  put_on(@day, 0)
}
