// The bench, and all that's worked out from it. Nothing here knows how figures are displayed.
import storage
import extra/undo
import ../rules/bench { Bench, Edit }
import ../rules/specimen { Change, FitWindow }
import ../rules/survey { Survey }
import ../rules/verdict { judge }
import ../rules/worked { Worked }
import ../samples/samples { invented_bench }

var history = undo.History<Bench>.new(max_steps: 200)

// The window during a drag, which is only saved when that ends.
var dragged: FitWindow? = none

live saved = storage.slot("bench", invented_bench(), on.outside_change: follow_other_tab())

pub live can_undo = @history.can_undo()
pub live can_redo = @history.can_redo()
pub live is_unreadable = @saved.is_unreadable

pub live bench = @saved.value
pub live batch = @bench.batch()
pub live specimen = @batch.specimen()
pub live offset = @batch.offset
pub live limits = @batch.limits
pub live specification = @batch.specification()

// The open specimen in its saved window. A drag changes neither this nor the values taken from it.
pub live settled = Worked(@specimen, @offset)
pub live curve = @settled.curve
pub live faults = @settled.faults
pub live ductility = @settled.ductility

pub live window = @dragged else @specimen.window
pub live worked = @settled.in_window(@window)
pub live interpretation = @worked.interpretation
pub live slack = @interpretation.slack()
pub live figures = @worked.figures
pub live own_verdict = judge(@figures, @specification)

pub live strictness = @batch.strictness

// This reads the curve and not `settled`, so that saving a window doesn't redo the whole map.
pub live survey = Survey(@curve, @ductility, @offset, @strictness)
pub live tally = @survey.tally(@specification)
pub live suggestion = @survey.suggestion()
pub live objection = @worked.objection(@survey.standard)

pub fn apply(wanted: Edit) {
  var next = copy @bench
  next.apply(wanted)
  keep(next)
}

pub fn change(wanted: Change) { apply(:change_specimen(@batch.chosen, wanted)) }

pub fn remove_specimen() {
  var next = copy @bench
  next.remove_specimen()
  keep(next)
}

fn keep(next: Bench) {
  if next == @bench { return }
  @history.record(@bench)
  save(next)
}

pub fn step_back() {
  var next = copy @bench
  if @history.undo(edit next) { save(next) }
}

pub fn step_forward() {
  var next = copy @bench
  if @history.redo(edit next) { save(next) }
}

// A drag can't outlive the specimen that it began on.
fn save(next: Bench) {
  cancel_drag()
  @saved.set(next)
}

// Undoing past another tab's change would erase it.
fn follow_other_tab() {
  cancel_drag()
  @history.clear()
}

pub fn begin_drag() { @dragged = @window }

// This does nothing once a drag has been canceled.
pub fn drag_to(moved: FitWindow) {
  if @dragged is not none { @dragged = moved }
}

pub fn end_drag() {
  if @dragged.take() is some(moved) { change(:set_window(moved)) }
}

pub fn cancel_drag() { @dragged = none }
