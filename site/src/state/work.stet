// The bench, and all that's worked out from it. Nothing here knows how figures are displayed.
import storage
import extra/undo
import ../rules/bench { Bench, Edit }
import ../rules/curve { Curve }
import ../rules/ductility { Ductility }
import ../rules/figures { Figures }
import ../rules/interpretation { interpret }
import ../rules/specimen { Change, FitWindow }
import ../rules/survey { Survey }
import ../rules/verdict { judge }
import ../samples/samples { invented_bench }

var history = undo.History<Bench>.new(max_steps: 200)

// The window during a drag, which is only saved when that ends.
var dragged: FitWindow? = none

live saved = storage.slot("bench", invented_bench(), on.outside_change: follow_other_tab())

pub live can_undo = @history.can_undo()
pub live can_redo = @history.can_redo()
pub live is_unreadable = @saved.is_unreadable

pub live bench = @saved.value
pub live batch = @bench.batch()
pub live specimen = @batch.specimen()
pub live offset = @batch.offset
pub live limits = @batch.limits
pub live specification = @batch.specification()
pub live curve = Curve(@specimen)
pub live ductility = Ductility(@specimen, @curve)
pub live window = @dragged else @specimen.window
pub live interpretation = interpret(@curve, @window, @offset)
pub live slack = @interpretation.slack()
pub live figures = Figures(@curve, @ductility, @interpretation)
pub live own_verdict = judge(@figures, @specification)

pub live strictness = @batch.strictness
pub live survey = Survey(@curve, @ductility, @offset, @strictness)
pub live tally = @survey.tally(@specification)
pub live suggestion = @survey.suggestion()
pub live objection = @survey.standard.objection(@curve.within(@window), @interpretation.fit())

pub fn apply(wanted: Edit) {
  var next = copy @bench
  next.apply(wanted)
  keep(next)
}

pub fn change(wanted: Change) { apply(:change_specimen(@batch.chosen, wanted)) }

pub fn remove_specimen() {
  var next = copy @bench
  next.remove_specimen()
  keep(next)
}

fn keep(next: Bench) {
  if next == @bench { return }
  @history.record(@bench)
  save(next)
}

pub fn step_back() {
  var next = copy @bench
  if @history.undo(edit next) { save(next) }
}

pub fn step_forward() {
  var next = copy @bench
  if @history.redo(edit next) { save(next) }
}

// A drag can't outlive the specimen that it began on.
fn save(next: Bench) {
  cancel_drag()
  @saved.set(next)
}

// Undoing past another tab's change would erase it.
fn follow_other_tab() {
  cancel_drag()
  @history.clear()
}

pub fn begin_drag() { @dragged = @window }

// This does nothing once a drag has been canceled.
pub fn drag_to(moved: FitWindow) {
  if @dragged is not none { @dragged = moved }
}

pub fn end_drag() {
  if @dragged.take() is some(moved) { change(:set_window(moved)) }
}

pub fn cancel_drag() { @dragged = none }
