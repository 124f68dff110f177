// Whose story is on the stage, and how far into it the playhead is.
import ../rules/face { ticks_per_second }
import ../rules/marks { Position }
import ../rules/playback { Scene, next_scene, scene_at }
import ../rules/replay
import ../rules/visit { Visit }
import ../stories/visitors { Visitor }
import ../stories/week { Day }
import ./diary
import ./history
import ./pin
import ./workshop

// Someone who comes back picks up where they left off.
pub var day = Day.all.first_where(it => diary.first_waiting(it) is not none) else Day.monday
pub var visitor_index = diary.first_waiting(@day) else 0
pub var is_playing = false
var playhead = 0
var furthest = 0
var rewound_for: List<Visitor> = []

// Where playing has left the stage, which after an edit may be behind the replay.
var played: Scene? = none

pub live visitors = diary.crowd(@day)
pub live visitor = @visitors[@visitor_index]
pub live visit = Visit(workshop.design, @visitor.script)
pub live pinned_glances = pin.robot.map(robot => Visit(robot, @visitor.script).glances)
pub live last_tick = @visit.frames.size - 1
pub live tick = min(@playhead, @last_tick)
pub live mood = @visit.frames[@tick].mood
pub live scene = @played else scene_at(@visit, @tick)

// The replay gives nothing away beyond this tick.
pub live heard_until = if diary.has_heard(@day, @visitor_index) {
  @last_tick
} else {
  min(@furthest, @last_tick)
}

pub live line_index = replay.line_at(@visit, @tick)

pub live position =
  @line_index.map(line => Position { day: @day, visitor_index: @visitor_index, line })

// The moods that the robot went from and to, if it has changed its mood in the last second.
pub live latest_turn = replay.latest_turn(@visit, @tick, ticks_per_second)

// A late timer slows the story down and never skips a tick, so the brows can't seem to jump.
task run_clock {
  run while @is_playing

  while @tick < @last_tick {
    await sleep(1s / ticks_per_second)
    next = next_scene(@visit, @scene)
    move_to(next.tick)
    @played = next
  }

  @is_playing = false
}

task stop_for_replacements {
  restart on workshop.replacements, history.outside_changes

  (@is_playing, @played) = (false, none)
}

// A story that isn't playing shows what would have happened by now.
task show_edits_while_paused {
  restart on workshop.design

  if not @is_playing { @played = none }
}

// Other visitors may be invited in from another tab, too. A change of day has rewound already, and
// may have gone on to a glance.
task rewind_for_new_visitors {
  restart on @visitors

  if @visitors != @rewound_for { rewind() }
}

fn rewind() {
  (@playhead, @furthest, @is_playing, @played) = (0, 0, false, none)
  @rewound_for = @visitors
}

fn move_to(wanted: Int) {
  @playhead = wanted.clamp(0, @last_tick)
  @furthest = max(@furthest, @playhead)
  if @playhead == @last_tick { diary.mark_heard(@day, @visitor_index) }
}

pub fn play_or_pause() {
  if @tick == @last_tick { (@playhead, @played) = (0, none) }

  // An edit may come before the first tick does.
  @played = @scene
  @is_playing = not @is_playing
}

pub fn seek(wanted: Int) {
  (@is_playing, @played) = (false, none)
  move_to(wanted)
}

pub fn call_visitor(wanted: Int) {
  if wanted == @visitor_index { return }
  @visitor_index = wanted
  rewind()
}

pub fn go_to_day(wanted: Day) {
  if wanted == @day { return }
  (@day, @visitor_index) = (wanted, diary.first_waiting(wanted) else 0)
  rewind()
}

pub fn go_to_glance(at: Position) {
  go_to_day(at.day)
  call_visitor(at.visitor_index)
  seek(@visit.script.lines[at.line].glance)
}

pub fn invite_others() {
  diary.invite_others(@day)
  @visitor_index = 0
}

pub fn invite_back() {
  diary.invite_back(@day)
  @visitor_index = 0
  rewind()
}
