// Works a tensile test through from its raw readings, and shows how much of the verdict hangs on
// the choice of fitting window.
import site
import widgets/toasts
import ./views/chart { Chart }
import ./views/setup { Setup }
import ./views/top_bar { TopBar }

const config = site.Config { base: "./" }

view Page() {
  <div class="console dark">
    <TopBar/>
    <main>
      <Setup/>
      <Chart/>
    </main>
    <toasts.ToastList/>
  </div>
}
