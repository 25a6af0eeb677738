// The bench, and all that's worked out from it. Nothing here knows how figures are displayed.
import ../rules/bench { Edit }
import ../rules/curve { Curve }
import ../rules/interpretation { interpret }
import ../rules/specimen { Change }
import ../samples/samples { invented_bench }

pub var bench = invented_bench()

pub live batch = @bench.batch()
pub live specimen = @batch.specimen()
pub live offset = @batch.offset
pub live curve = Curve(@specimen)
pub live window = @specimen.window
pub live interpretation = interpret(@curve, @window, @offset)
pub live slack = @interpretation.fit()?.slack() else 0.0

pub fn apply(wanted: Edit) { @bench.apply(wanted) }

pub fn change(wanted: Change) { apply(:change_specimen(@batch.chosen, wanted)) }
