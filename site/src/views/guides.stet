// Marks on the chart that show the limits, and what the selected step does.
import ../drawing/frame { Frame }
import ../rules/criteria { Limits }
import ../rules/curve { point_at }
import ../state/focus
import ../state/prefs
import ../state/work
import ../words/limits { quantity_of }

pub fn drawn_limits(frame: Frame) -> Limits {
  work.limits.filter(
    (criterion, limit) => quantity_of(criterion) == :stress and frame.stress.has(limit)
  )
}

pub view Guides(frame: Frame) {
  for criterion, limit in drawn_limits(frame) {
    <div
      class="guide across limit-line"
      class.far={focus.zoom == :whole}
      style.top="{frame.y(limit).round_to(2)}%"
    >
      <span class.under={criterion.is_minimum}>
        "{criterion.label} {prefs.display.show(:stress, limit)}"
      </span>
    </div>
  }

  // A guide joins a raw ruler to the one that's worked out from it.
  point = point_at(work.specimen, focus.inspected)

  match focus.step {
    :stress if frame.has(point) => <div
      class="guide across reading"
      style.top="{frame.y(point.stress).round_to(2)}%"
    ></div>
    :strain if frame.has(point) => <div
      class="guide down reading"
      style.left="{frame.x(point.strain).round_to(2)}%"
    ></div>
    :slack if work.interpretation.fit() is not none => <SlackBand frame={frame}/>
    else => {}
  }
}

// This reaches from the machine's zero to the corrected one.
view SlackBand(frame: Frame) {
  (raw, corrected) = (frame.x(0.0).clamp(0.0, 100.0), frame.x(work.slack).clamp(0.0, 100.0))

  <div
    class="guide slack-band"
    style.left="{min(raw, corrected)}%"
    style.width="{(raw - corrected).abs()}%"
  >
    <span>"← slack {prefs.display.show(:strain, work.slack)}"</span>
  </div>
}
