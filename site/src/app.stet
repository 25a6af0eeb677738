// Works a tensile test through from its raw readings, and shows how much of the verdict hangs on
// the choice of fitting window.
import site
import widgets/shortcuts { Command }
import widgets/toasts
import widgets/tooltips
import ./state/focus
import ./state/work
import ./views/chart { Chart }
import ./views/readings { Readings }
import ./views/second_opinion { SecondOpinion }
import ./views/setup { Setup }
import ./views/steps { Arithmetic, Steps }
import ./views/top_bar { TopBar }

const config = site.Config { base: "./" }

type Shortcut = undo | redo | cancel_drag

const commands = [
  Command { id: Shortcut.undo, label: "Undo", keys: "mod+z" },
  Command { id: Shortcut.redo, label: "Redo", keys: "mod+shift+z" },
  Command { id: Shortcut.cancel_drag, label: "Abandon a drag", keys: "escape" },
]

fn run(shortcut: Shortcut) {
  match shortcut {
    :undo => work.step_back()
    :redo => work.step_forward()
    :cancel_drag => work.cancel_drag()
  }
}

view Page() {
  var listener = shortcuts.Listener()

  <div
    class="console dark"
    on.keydown={if @listener.press(event, commands) is some(id) { run(id) }}
  >
    <TopBar/>
    if work.is_unreadable {
      <p class="alert warning">
        "The work saved in this browser couldn't be read, so the page has started afresh."
      </p>
    }
    <main>
      <Setup/>
      <Steps/>
      <Chart/>
      <Arithmetic/>
      <SecondOpinion/>
      <Readings key="{focus.place.0}-{focus.place.1}"/>
    </main>
    <toasts.ToastList/>
    <tooltips.Tooltips/>
  </div>
}
