// The bench, and all that's worked out from it. Nothing here knows how figures are displayed.
import storage
import extra/undo
import ../rules/bench { Bench, Edit }
import ../rules/curve { Curve }
import ../rules/interpretation { interpret }
import ../rules/specimen { Change }
import ../rules/verdict { Figures, judge }
import ../samples/samples { invented_bench }

const first_bench = invented_bench()

var history = undo.History<Bench>.new(max_steps: 200)

// Undoing past another tab's change would erase it.
live saved = storage.slot("bench", first_bench, on.outside_change: @history.clear())

pub live can_undo = @history.can_undo()
pub live can_redo = @history.can_redo()
pub live is_unreadable = @saved.is_unreadable

pub live bench = @saved.value
pub live batch = @bench.batch()
pub live specimen = @batch.specimen()
pub live offset = @batch.offset
pub live limits = @batch.limits
pub live curve = Curve(@specimen)
pub live window = @specimen.window
pub live interpretation = interpret(@curve, @window, @offset)
pub live slack = @interpretation.fit()?.slack() else 0.0
pub live figures = Figures(@curve, @interpretation)
pub live own_verdict = judge(@figures, @limits)

pub fn apply(wanted: Edit) {
  var next = copy @bench
  next.apply(wanted)
  keep(next)
}

pub fn change(wanted: Change) { apply(:change_specimen(@batch.chosen, wanted)) }

pub fn remove_specimen() {
  var next = copy @bench
  next.remove_specimen()
  keep(next)
}

fn keep(next: Bench) {
  if next == @bench { return }
  @history.record(@bench)
  @saved.set(next)
}

pub fn step_back() {
  var next = copy @bench
  if @history.undo(edit next) { @saved.set(next) }
}

pub fn step_forward() {
  var next = copy @bench
  if @history.redo(edit next) { @saved.set(next) }
}
