// Shows whether the verdict would survive another technician's choice of window.
import icons { Icon }
import widgets/floating
import widgets/menus
import ../drawing/atlas { Atlas }
import ../rules/plausible { Strictness, least_readings }
import ../rules/verdict { Verdict }
import ../state/focus
import ../state/prefs
import ../state/work
import ../words/display { plain }
import ../words/judgment { describe_faults, opinion }
import ./window_map { WindowMap }
import ./yield_spread { YieldSpread }

pub view SecondOpinion() {
  live atlas = Atlas.of(work.survey)

  <section class="panel second-opinion" aria-label="Plausible windows">
    <header>
      <h2>"Plausible windows"</h2>
      <Plausibility/>
    </header>
    <Opinion/>
    <FaultWarning/>
    if @atlas is some(atlas) {
      <Votes/>
      <WindowMap atlas={atlas}/>
      <YieldSpread/>
    }
  </section>
}

view Opinion() {
  (title, detail) = opinion(work.tally, work.own_verdict, work.limits)

  <div
    class="opinion is-{work.own_verdict.name} standing-{work.tally.standing(work.own_verdict).name}"
    role="status"
  >
    <strong>{title}</strong>
    <p>{detail}</p>
  </div>
}

view FaultWarning() {
  warning = describe_faults(work.faults) else return
  first = work.faults[0]

  <p class="fault">
    "{warning} "
    <button
      class="link"
      on.click={focus.go_to(
        first.index,
        if first.kind is :backward_slip | :forward_slip { :strain } else { :stress },
      )}
    >
      "Show it"
    </button>
  </p>
}

view Votes() {
  given = Verdict.all.filter(verdict => work.tally.count(verdict) > 0)

  <ul class="votes">
    for verdict in given {
      <li class="is-{verdict.name}" style.flex-grow={work.tally.count(verdict)}>
        "{verdict.label} {work.tally.count(verdict).with_commas()}"
      </li>
    }
  </ul>
}

// This opens to the side, so that it covers less of the map that it changes.
view Plausibility() {
  <menus.Popover
    class="ghost small end"
    popup_label="What's plausible"
    placement={floating.Placement { side: :left }}
    popup_class="plausibility"
  >
    view label() {
      <Icon name={icons.sliders_horizontal}/>"{work.strictness.label} standard"
    }
    <div class="segmented" role="group" aria-label="Standard">
      for strictness in Strictness.all {
        <button
          aria-pressed={work.strictness == strictness}
          on.click={work.apply(:set_strictness(strictness))}
        >
          {strictness.label}
        </button>
      }
    </div>
    <p>"A window is plausible if it:"</p>
    <ul>
      <li>"has at least {least_readings} readings"</li>
      <li>"ends by the knee, at reading {work.survey.standard.knee_index + 1}"</li>
      <li>
        "rises by at least {plain(work.strictness.least_span * 100.0)}% of the knee's "
        {prefs.display.show(:stress, work.survey.standard.knee_stress)}
      </li>
      <li>"is straight, with R² of at least {work.strictness.least_straightness}"</li>
    </ul>
    <p class="note">
      "The knee is the 0.2% yield of the curve's first rise or its steepest straight stretch, "
      "whichever is steeper, or else its peak. "
      "This is the page's own yardstick, and isn't from a testing standard."
    </p>
  </menus.Popover>
}
