// The browser's slider, made safe to scroll from. By itself it jumps to where a finger lands,
// before anyone knows whether that's a drag or the start of a swipe.
import browser

// A drag has gone this many pixels further across than up or down. The margin is there because
// Chromium both scrolls and slides for a swipe that's just on the diagonal.
const sideways_margin = 8.0

type Finger = away | landed(x: F64, y: F64) | dragging | scrolling

pub view Slider(setting: Int, on.slide: Int, ...input) {
  var finger = Finger.away

  fn follow(handle: EventHandle) {
    :landed(from_x, from_y) = @finger else return
    (x, y) = place_of(handle)
    if (x - from_x).abs() - (y - from_y).abs() >= sideways_margin { @finger = :dragging }
  }

  <input
    type="range"
    value={setting}
    on.touchstart={
      (x, y) = place_of(event.handle)
      @finger = :landed(x, y)
    }
    on.touchmove={follow(event.handle)}
    on.pointercancel={if @finger != :away { @finger = :scrolling }}
    on.touchend={@finger = :away}
    on.touchcancel={@finger = :away}
    on.input={
      if @finger is :away | :dragging { on.slide(value) } else { put_back(event.handle, setting) }
    }
    ...
  />
}

fn place_of(handle: EventHandle) -> (F64, F64) {
  touch = browser.event_of(handle)?.as<TouchEvent>()?.changed_touches.first()
    else panic("a touch event has a finger")
  (touch.client_x, touch.client_y)
}

// This comes before the next frame, so the handle is never drawn in the wrong place.
fn put_back(handle: EventHandle, setting: Int) {
  field =
    browser.event_of(handle)?.target?.as<HTMLInputElement>() else panic("it's an input's event")
  field.value = "{setting}"
}
