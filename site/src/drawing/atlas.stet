// The geometry of the map of windows. A window's start runs across, and its end runs up.
import ../rules/curve { Point }
import ../rules/figures { Figures }
import ../rules/specimen { FitWindow }
import ../rules/survey { Survey }
import ../rules/verdict { Specification, Verdict, judge }

const shades = 4

// The readings that the map's columns and rows stand for.
pub data Atlas { columns: List<Point>, rows: List<Point> }

// The cells that share a color, as an SVG path. Shade 0 is the closest to a limit.
pub data Layer { verdict: Verdict, shade: Int, path: Text }

// A place on the map, in percent. A window that's off the map gets the nearest place on its edge.
pub data Spot { x: F64, y: F64, is_off: Bool }

// The map covers the plausible windows, with a border of implausible ones.
pub fn Atlas.of(survey: Survey) -> Atlas? {
  Atlas {
    columns: try bordered(survey.ends, survey.trials.map(trial => Int(trial.column))),
    rows: try bordered(survey.ends, survey.trials.map(trial => Int(trial.row))),
  }
}

fn bordered(ends: [Point], used: [Int]) -> List<Point>? {
  (low, high) = (try used.min(), try used.max())
  border = (high - low) / 10 + 2
  ends[max(low - border, 0)..min(high + border + 1, ends.size)]
}

pub fn Atlas.layers(self, survey: Survey, specification: Specification) -> List<Layer> {
  widest = survey.trials.filter_map(trial => margin(trial.figures, specification)).max() else 1.0
  var paths = Map<(Verdict, Int), Text>()
  for trial in survey.trials {
    share = ((margin(trial.figures, specification) else widest) / widest).sqrt()
    shade = (share * F64(shades)).floor().to_int_clamped(0, shades - 1)
    x = position(@columns, trial.window.first)
    y = @rows.size - 1 - position(@rows, trial.window.last)
    paths.get_or_insert((judge(trial.figures, specification), shade), "")
      .add("M{x} {y}h.88v.88h-.88z")
  }

  paths.map((color, path) => Layer { verdict: color.0, shade: color.1, path })
}

// How far the judged figures are from their nearest limit, as a share of it. Those that are the
// same for every window are left out.
fn margin(figures: Figures, specification: Specification) -> F64? {
  var margins = List<F64>()
  for criterion, limit in specification.limits {
    is_fixed = criterion is :least_peak | :least_reduction
      or (criterion == :least_elongation and figures.elongation?.basis is some(:measured))
    if not is_fixed
        and specification.requirement(criterion, limit).judged_figure(figures) is some(figure) {
      margins.push((figure / limit - 1.0).abs())
    }
  }

  margins.min()
}

fn position(ends: [Point], index: Size) -> Int {
  min(ends.partition_point(point => point.index < index), ends.size - 1)
}

fn covers(ends: [Point], index: Size) -> Bool {
  ends[0].index <= index <= ends[ends.size - 1].index
}

// The middle of a column or a row, in percent.
pub fn middle(at: Int, count: Int) -> F64 { (F64(at) + 0.5) / F64(count) * 100.0 }

pub fn Atlas.spot(self, window: FitWindow) -> Spot {
  Spot {
    x: middle(position(@columns, window.first), @columns.size),
    y: 100.0
      - middle(max(@rows.partition_point(point => point.index <= window.last) - 1, 0), @rows.size),
    is_off: not (covers(@columns, window.first) and covers(@rows, window.last)),
  }
}

// `across` and `down` are shares of the map. There's no window that ends before it starts.
pub fn Atlas.window_at(self, across: F64, down: F64) -> FitWindow? {
  (first, last) = (end_at(@columns, across), end_at(@rows, 1.0 - down))
  if first < last { FitWindow { first, last } } else { none }
}

fn end_at(ends: [Point], share: F64) -> Size {
  ends[(share * F64(ends.size)).floor().to_int_clamped(0, ends.size - 1)].index
}
