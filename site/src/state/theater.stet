// Whose story is on the stage, and how far into it the playhead is.
import ../rules/face { ticks_per_second }
import ../rules/visit { Visit }
import ../stories/visitors { first_seed, visitors_on }
import ../stories/week { Day }
import ./workshop

pub var day = Day.monday
pub var turn = 0
pub var tick = 0
pub var is_playing = false

// The replay gives nothing away beyond this tick.
pub var heard_until = 0

pub live visitors = visitors_on(@day, first_seed)
pub live visitor = @visitors[@turn]
pub live visit = Visit(workshop.design, @visitor.script)
pub live last_tick = @visit.frames.size - 1
pub live frame = @visit.frames[@tick]

// The sentence that's being said or reacted to, which is none before the story begins.
pub live line_index = @visit.script.lines.find_last_where(line => line.starts <= @tick)

// A late timer slows the story down and never skips a tick, so the brows can't seem to jump.
task run_clock {
  run while @is_playing

  while @tick < @last_tick {
    await sleep(1s / ticks_per_second)
    move_to(@tick + 1)
  }

  @is_playing = false
}

// A change of design rewrites the whole visit, so the story stops instead of carrying on from a
// face that the motors never reached.
task stop_for_changes {
  restart on workshop.design

  @is_playing = false
}

fn move_to(wanted: Int) {
  @tick = wanted.clamp(0, @last_tick)
  @heard_until = max(@heard_until, @tick)
}

pub fn play_or_pause() {
  if @tick == @last_tick { @tick = 0 }
  @is_playing = not @is_playing
}

pub fn seek(wanted: Int) {
  @is_playing = false
  move_to(wanted)
}
