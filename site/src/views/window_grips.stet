// The layer over the chart in which the window is dragged, and a reading is picked.
import ../drawing/frame { Frame }
import ../drawing/grip { Part, Screen }
import ../rules/curve { point_at }
import ../state/focus
import ../state/prefs
import ../state/work

// A press that moves less than this many pixels is a click.
const click_slop = 4.0

// A click picks a reading that's within this many pixels.
const pick_reach = 30.0

data Press { pointer: Int, x: F64, y: F64, part: Part?, has_moved: Bool = false }

pub view WindowGrips(frame: Frame) {
  var press: Press? = none

  // A part notes that it was touched, and the same event then bubbles up to `begin`.
  var touched: Part? = none

  fn begin(event: PointerEvent) {
    part = @touched.take()
    if event.button != 0 or (@press is some(other) and other.pointer != event.id) { return }
    @press = Press { pointer: event.id, x: event.x, y: event.y, part }
    if part is not none { work.begin_drag() }
  }

  fn follow(event: PointerEvent) {
    held = copy (@press else return)
    (dx, dy) = (event.x - held.x, event.y - held.y)
    if held.pointer != event.id or (not held.has_moved and dx.hypot(dy) < click_slop) { return }
    @press = Press { ..held, has_moved: true }
    part = held.part else return
    screen = Screen { frame, width: event.width, height: event.height }
    (x, y) = screen.place(point_at(work.specimen, part.anchor(work.specimen.window)))
    target = screen.nearest(work.curve.points, x + dx, y + dy) else return
    work.drag_to(part.move(work.specimen.window, target.index, work.specimen.reading_count()))
  }

  fn release(event: PointerEvent) {
    if @press?.pointer != event.id { return }
    is_click = @press.take()?.has_moved == false
    work.end_drag()
    if is_click {
      pick(Screen { frame, width: event.width, height: event.height }, event)
    }
  }

  fn cancel() {
    @press = none
    work.cancel_drag()
  }

  <div
    class="grips"
    on.pointerdown={begin(event)}
    on.pointermove={follow(event)}
    on.pointerup={release(event)}
    on.pointercancel={cancel()}
  >
    first = point_at(work.specimen, work.window.first)
    last = point_at(work.specimen, work.window.last)
    <div
      class="window-box"
      style.left="{max(frame.x(min(first.strain, last.strain)), -5.0)}%"
      style.right="{max(100.0 - frame.x(max(first.strain, last.strain)), -5.0)}%"
      style.top="{max(frame.y(max(first.stress, last.stress)), -5.0)}%"
      style.bottom="{max(100.0 - frame.y(min(first.stress, last.stress)), -5.0)}%"
      on.pointerdown={@touched = :whole}
    ></div>
    for (part, point) in [(Part.start, first), (Part.end, last)] key part.name {
      <div
        class="grip"
        class.flipped={frame.x(point.strain) > 35.0}
        style.left="{frame.x(point.strain).clamp(0.0, 100.0)}%"
        style.top="{frame.y(point.stress).clamp(0.0, 100.0)}%"
        on.pointerdown={@touched = part}
      >
        <span>"⇕ {prefs.display.show(:stress, point.stress)}"</span>
      </div>
    }
  </div>
}

fn pick(screen: Screen, event: PointerEvent) {
  point = screen.nearest(work.curve.every_point(), event.x, event.y) else return
  if screen.distance(point, event.x, event.y) <= pick_reach {
    focus.inspect(point.index, if focus.step == :strain { :strain } else { :stress })
  }
}
