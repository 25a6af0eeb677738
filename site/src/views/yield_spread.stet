// The range of yields that the plausible windows give, with a way to try either extreme.
import ../drawing/spread { Finding, Spread }
import ../state/focus
import ../state/prefs
import ../state/work

pub view YieldSpread() {
  live found = Spread.of(work.survey, work.specification)

  spread = @found else return

  <div class="spread">
    <h2>"Their yields"</h2>
    <div class="histogram">
      <svg
        viewBox="0 0 100 100"
        preserveAspectRatio="none"
        role="img"
        aria-label="Histogram of plausible yields"
      >
        for verdict, bars in spread.bars { <path class="is-{verdict.name}" d={bars}/> }
      </svg>
      for at, limit in spread.limits key at {
        <Rule class="limit" percent={spread.span.percent(limit)}>
          "limit {prefs.display.show(:stress, limit)}"
        </Rule>
      }
      if work.figures.yield_strength is some(own) and spread.span.has(own) {
        <Rule class="own" percent={spread.span.percent(own)}>"yours"</Rule>
      }
    </div>
    <div class="extremes">
      <Extreme label="Lowest" finding={spread.lowest}/>
      <Extreme label="Highest" finding={spread.highest}/>
    </div>
  </div>
}

view Rule(percent: F64, children: view(), ...div) {
  <div class="rule" class.flipped={percent > 65.0} style.left="{percent.round_to(2)}%" ...>
    <span>children()</span>
  </div>
}

view Extreme(label: Str, finding: Finding) {
  <button
    class="small"
    data-tip="Try the window that gives this"
    on.click={
      work.change(:set_window(finding.window))
      focus.select(:offset_yield)
    }
  >
    "{label} "
    <b class="inked is-{finding.verdict.name}">{prefs.display.show_yield(finding.figures)}</b>
  </button>
}
