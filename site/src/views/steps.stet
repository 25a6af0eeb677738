// The row of results, and the arithmetic of the one that's selected.
import widgets/tabs
import ../state/focus
import ../state/work
import ../words/working { Step }
import ./readings { ExcludeButton }

pub view Steps() {
  live is_marked = work.figures.elongation?.basis is some(:lower_bound | :measured)

  <tabs.Tabs
    id="steps"
    class="steps is-{work.own_verdict.name}"
    aria-label="Results"
    items={Step.all}
    selected={focus.step}
    on.select={
      focus.select(value)
      Window.scroll_into_view("arithmetic")
    }
  >
    view label(step) {
      working = focus.workings[Int(step)]
      <span class="step step-{step.name}">
        <span class="step-name">{step.label}</span>
        <strong style.--characters={working.headline.char_count()}>{working.headline}</strong>
        <small
          class.doubt={step == :offset_yield and work.figures.is_yield_doubtful}
          class.basis={step == :elongation and @is_marked}
        >
          {working.caption}
        </small>
        if step == :verdict and work.specification.is_rounded {
          <span class="rounded">"rounded"</span>
        }
      </span>
    }
  </tabs.Tabs>
}

pub view Arithmetic() {
  <tabs.Panel id="steps" class="panel arithmetic is-{work.own_verdict.name} step-{focus.step.name}">
    <header>
      <h2>"Working: {focus.step.label}"</h2>
      if focus.step is :stress | :strain {
        <ExcludeButton index={focus.inspected}>" reading {focus.inspected + 1}"</ExcludeButton>
      }
      <small class="muted">
        if focus.step == :verdict and work.specification.is_rounded {
          "Rounded before judging"
        } else {
          "Rounded for display only"
        }
      </small>
    </header>
    <p class="story">
      {focus.working.story}
      if focus.step is :stress | :strain { " Pick any other reading on the curve or in the table." }
    </p>
    <dl class="sums" id="arithmetic">
      for at, sum in focus.working.sums key at {
        <div>
          <dt>{sum.name}</dt>
          <dd class="formula">{sum.formula}</dd>
          <dd class="numbers">{sum.numbers}</dd>
          <dd class="answer is-{sum.finding?.name else "figure"}">{sum.answer}</dd>
        </div>
      }
    </dl>
  </tabs.Panel>
}
