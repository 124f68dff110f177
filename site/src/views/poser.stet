// The head on which a mood's pose is set. The handles go where they're put, and the real brows
// follow at the motors' own pace, which is the best way to get a feel for how slow that is.
import ../art/head { Head, brow_path, height_to_y, slots, units_per_step }
import ../rules/design { MoodId }
import ../rules/face { Face, Place, reach, ticks_per_second }
import ../rules/posing { Motor, height_of, motors_of, raised }
import ../state/history
import ../state/workshop

const view_width = 360.0

// A drag is measured from where it began, so that nothing jumps to meet the pointer.
data Hold { motors: List<Motor>, pose: Face, pointer: Int, from_y: F64 }

var is_mirrored = true

pub view Poser(id: MoodId, pose: Face) {
  var shown = pose
  var hold: Hold? = none

  task run_motors {
    run while @shown != pose

    loop {
      await sleep(1s / ticks_per_second)
      @shown = @shown.step_toward(pose)
    }
  }

  fn grab(motors: [Motor], event: PointerEvent) {
    if event.button != 0 or @hold is not none { return }
    history.begin_gesture()
    @hold = Hold { motors, pose, pointer: event.id, from_y: event.client_y }
  }

  fn drag(event: PointerEvent) {
    held = @hold else return
    if held.pointer != event.id { return }
    units = (held.from_y - event.client_y) * view_width / max(1.0, event.width)
    steps = (units / units_per_step).round().to_int_clamped(-2 * reach, 2 * reach)
    workshop.set_pose(id, raised(held.pose, held.motors, steps, @is_mirrored))
  }

  fn let_go(event: PointerEvent) {
    if @hold?.pointer != event.id { return }
    @hold = none
    history.end_gesture()
  }

  fn call_off() {
    if @hold is none { return }
    @hold = none
    history.call_off_gesture()
  }

  <div class="poser">
    <svg
      viewBox="-180 -126 {view_width} 260"
      role="group"
      aria-label="The pose"
      tabindex="-1"
      on.keydown.escape={call_off()}
      on.pointerdown={}
      on.pointermove={drag(event)}
      on.pointerup={let_go(event)}
      on.pointercancel={let_go(event)}
    >
      <Head shown={@shown}/>
      for place in Place.all {
        <g class="target" data-place={place} on.pointerdown={grab(motors_of(place), event)}>
          <path class="grip" d={brow_path(pose, place)}/>
          <path class="outline" d={brow_path(pose, place)}/>
        </g>
      }
      for motor in Place.all.flat_map(motors_of) key motor {
        <Handle id={id} pose={pose} motor={motor} on.grab={grab([motor], value)}/>
      }
    </svg>
    <div class="below">
      <small>"Drag the brows."</small>
      <label><input type="checkbox" checked={edit @is_mirrored}/>"Mirror"</label>
    </div>
  </div>
}

view Handle(id: MoodId, pose: Face, motor: Motor, on.grab: PointerEvent) {
  (left, right) = slots(motor.place)

  <circle
    class="handle"
    cx={if motor.end == :left { left } else { right }}
    cy={height_to_y(height_of(pose, motor))}
    r="10"
    role="slider"
    tabindex="0"
    aria-label="The {motor.place.name} brow's {motor.end.name} end"
    aria-orientation="vertical"
    aria-valuemin={-reach}
    aria-valuemax={reach}
    aria-valuenow={height_of(pose, motor)}
    on.pointerdown={on.grab(event)}
    on.keydown={
      steps = steps_for(event.key) else return
      event.prevent_default()
      workshop.set_pose(id, raised(pose, [motor], steps, @is_mirrored))
    }
  />
}

table steps_for(key: Str) -> Int? {
  "ArrowUp" or "ArrowRight"  => 5
  "ArrowDown" or "ArrowLeft" => -5
  "PageUp"                   => 25
  "PageDown"                 => -25
  else                       => none
}
