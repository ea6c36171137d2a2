// A setting's slider. The browser moves one as a finger lands, before it can tell that the finger
// is going to scroll. So that value waits until the finger goes along the track, or taps it.
import browser
import ../rules/kinds { Slot }
import ../state/overrides
import ../state/project
import ../state/typing

// A browser has chosen whether to scroll by the time that a finger has gone this far.
const deciding_distance = 16.0

// While a panel is moving, it scrolls at least this often, in milliseconds.
const scroll_interval = 100.0

data Finger { x: F64, y: F64, can_tap: Bool, value: Int? = none, is_scrolling: Bool = false }

// A finger that lands on a moving panel is there to stop it, and isn't a tap.
var moving_until = 0.0

task follow_scrolling {
  document.on_scroll(scroll => @moving_until = scroll.time_stamp + scroll_interval, capture: true)
  document.on_scrollend(_ => @moving_until = 0.0, capture: true)
}

pub view Track(slot: Slot, current: Int) {
  // This is none once the finger is known to be setting the value.
  var finger: Finger? = none

  fn land(press: PointerEvent) {
    project.end_gesture()
    if press.touch or press.pen {
      can_tap = press.time_stamp >= @moving_until
      @finger = Finger { x: press.client_x, y: press.client_y, can_tap }
    } else {
      @finger = none
      typing.send_without_waiting()
    }
  }

  fn follow(move: PointerEvent) {
    edit held = @finger else return
    (along, across) = ((move.client_x - held.x).abs(), (move.client_y - held.y).abs())
    if max(along, across) < deciding_distance { return }
    if along > across { await accept() } else { held.is_scrolling = true }
  }

  fn accept() {
    Finger { value, is_scrolling: false, .. } = @finger else return
    @finger = none
    await typing.send_and_leave_field()
    if value is some(waiting) { overrides.slide(slot, waiting) }
  }

  <input
    type="range"
    aria-label={slot.setting.label}
    min={slot.setting.least}
    max={slot.most()}
    value={current}
    on.input={
      if edit @finger is some(held) { held.value = value } else { overrides.slide(slot, value) }
    }
    on.pointerdown={land(event)}
    on.pointermove={await follow(event)}
    on.pointercancel={if edit @finger is some(held) { held.is_scrolling = true }}
    on.pointerup={
      if @finger?.can_tap == true { await accept() }
      project.end_gesture()
    }
    on.touchend={@finger = none}
    on.touchcancel={@finger = none}
  />
}
