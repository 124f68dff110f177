// The playback controls, with a band for what the visitor hoped to see over one for what showed.
import icons { Icon }
import ../rules/face { ticks_per_second }
import ../rules/replay { Span, looks_hoped_for, looks_shown }
import ../state/theater

pub view Transport() {
  <div class="transport">
    <button
      class="primary play"
      disabled={theater.last_tick == 0}
      on.click={theater.play_or_pause()}
    >
      if theater.is_playing {
        <Icon name={icons.pause}/>"Pause"
      } else if theater.tick > 0 and theater.tick == theater.last_tick {
        <Icon name={icons.rotate_ccw}/>"Again"
      } else {
        <Icon name={icons.play}/>"Play"
      }
    </button>
    <Timeline/>
    <button
      class="ghost icon"
      aria-label="Skip to the end"
      data-tip="Skip to the end"
      disabled={theater.tick == theater.last_tick}
      on.click={theater.seek(theater.last_tick)}
    >
      <Icon name={icons.skip_forward}/>
    </button>
  </div>
}

// The slider is invisible and lies over the bands, so that they get its pointer and its keys.
view Timeline() {
  live hoped_for = looks_hoped_for(theater.visit)
  live shown = looks_shown(theater.visit)
  live length = theater.last_tick + 1

  <div class="labels" aria-hidden="true"><span>"Hoped for"</span><span>"Showing"</span></div>
  <div class="timeline">
    <svg viewBox="0 0 {@length} 32" preserveAspectRatio="none" aria-hidden="true">
      <g class="hoped-for"><Band spans={@hoped_for} y={1}/></g>
      <g class="showing"><Band spans={@shown} y={17}/></g>
      for line in theater.visit.script.lines key line.starts {
        <path class="glance" d="M {line.glance} 1 V 31"/>
      }
      <rect
        class="unheard"
        x={theater.heard_until + 1}
        width={theater.last_tick - theater.heard_until}
        height="32"
      />
      <path class="playhead" d="M {theater.tick} -3 V 35"/>
    </svg>
    <input
      type="range"
      aria-label="Time in the story"
      aria-valuetext="{theater.tick / ticks_per_second} seconds"
      max={theater.last_tick}
      value={theater.tick}
      on.input={theater.seek(value)}
    />
  </div>
}

view Band(spans: [Span], y: Int) {
  for span in spans key span.from {
    <rect
      class="span"
      class.faint={span.is_faint}
      data-tone={span.expression}
      x={span.from}
      y={y}
      width={span.to - span.from}
      height="14"
    />
  }
}
