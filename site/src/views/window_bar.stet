// The window as a slider, which the keyboard can work, with a word on how plausible it is.
import icons { Icon }
import widgets/range_slider { Range }
import ../rules/specimen { FitWindow }
import ../state/focus
import ../state/work
import ../words/judgment { describe_objection }
import ../words/working { span_of }

pub view WindowBar() {
  <div class="window-bar">
    <WindowSlider/>
    <span class="window-span">"Readings {span_of(work.window)}"</span>
    if work.interpretation.fit() is some(fit) {
      // This is rounded down, so that a window never seems to reach a threshold that it misses.
      <span class="straightness">
        "R² {((fit.straightness() * 1e5 + 1e-6).floor() / 1e5).to_fixed(5)}"
      </span>
    }
    match work.objection {
      some(objection) => <span class="badge warning">{describe_objection(objection)}</span>
      none => <span class="badge">"Plausible"</span>
    }
    <button
      class="small end"
      data-tip="The plausible window whose slope is surest"
      disabled={work.suggestion is none or work.suggestion == work.window}
      on.click={if work.suggestion is some(window) { work.change(:set_window(window)) }}
    >
      <Icon name={icons.wand_sparkles}/>"Suggest"
    </button>
  </div>
}

view WindowSlider() {
  var range = as_range(work.window)
  var is_held = false

  // The slider covers the readings that the chart shows.
  live last_shown = work.curve.points.last_where(point => focus.frame.has(point))?.index else 0
  live reach = max(@last_shown, max(work.specimen.window.last, work.window.last)) + 1

  task follow_window {
    restart on work.window

    @range = as_range(work.window)
  }

  // A pointer's drag begins just once, so that it stays abandoned after Escape.
  fn hold() {
    @is_held = true
    work.begin_drag()
  }

  fn slide() {
    if @range.low == @range.high { return }
    if not @is_held { work.begin_drag() }
    work.drag_to(FitWindow { first: @range.low - 1, last: @range.high - 1 })
  }

  fn settle() {
    @is_held = false
    work.end_drag()
    @range = as_range(work.window)
  }

  <range_slider.Slider
    class="window-slider"
    aria-label="Fitting window"
    low_label="First reading"
    high_label="Last reading"
    min={1}
    max={@reach}
    value={edit @range}
    on.pointerdown={if event.button == 0 { hold() }}
    on.pointerup={settle()}
    on.input={slide()}
    on.change={settle()}
  />
}

fn as_range(window: FitWindow) -> Range { Range { low: window.first + 1, high: window.last + 1 } }
