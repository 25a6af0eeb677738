// Works a specimen through in one window, from its readings to its figures. The open specimen, its
// pins, its sisters and the map's readout all go through here.
import ./curve { Curve, Point }
import ./ductility { Ductility }
import ./faults { Fault, find_faults }
import ./figures { Figures }
import ./interpretation { Interpretation, Offset, interpret }
import ./plausible { Objection, Standard }
import ./specimen { FitWindow, Specimen }

// The window comes first, so that in a drag the page sees a change without comparing the curves.
pub type Worked {
  // This needn't be the window that the specimen has saved.
  pub readonly window: FitWindow,
  pub readonly interpretation: Interpretation,
  pub readonly figures: Figures,
  // No window changes the rest.
  pub readonly specimen: Specimen,
  pub readonly offset: Offset,
  pub readonly curve: Curve,
  pub readonly faults: List<Fault>,
  pub readonly ductility: Ductility,
}
  claim identical(@figures, Figures(@curve, @ductility, @interpretation))

// It's worked in the specimen's own window.
pub fn Worked.new(specimen: Specimen, offset: Offset) -> Worked {
  claim identical(result.specimen, specimen) and result.window == specimen.window
  claim identical(result.offset, offset) and identical(result.curve, Curve(specimen))
  claim if find_faults(result.curve) returns found {
    result.faults == found and identical(result.ductility, Ductility(specimen, result.curve, found))
  }

  claim identical(result.interpretation, interpret(result.curve, specimen.window, offset))

  (curve, window) = (Curve(specimen), specimen.window)
  faults = find_faults(curve)
  ductility = Ductility(specimen, curve, faults)
  (interpretation, figures) = follow_window(curve, ductility, window, offset)
  Worked { window, interpretation, figures, specimen, offset, curve, faults, ductility }
}

// This redoes only what depends on the window, so it's quick enough for a drag.
pub fn Worked.in_window(self, window: FitWindow) -> Worked {
  claim result.window == window and identical(result.ductility, @ductility)
  claim identical(result.curve, @curve)
  claim identical(result.interpretation, interpret(@curve, window, @offset))

  (interpretation, figures) = follow_window(@curve, @ductility, window, @offset)
  Worked { ..self, window, interpretation, figures }
}

fn follow_window(
  curve: Curve,
  ductility: Ductility,
  window: FitWindow,
  offset: Offset,
) -> (Interpretation, Figures) {
  interpretation = interpret(curve, window, offset)
  (interpretation, Figures(curve, ductility, interpretation))
}

// The readings that count in the window.
pub fn Worked.fitted(self) -> [Point] { @curve.within(@window) }

// There's none if the window is plausible.
pub fn Worked.objection(self, standard: Standard) -> Objection? {
  standard.objection(@fitted(), @interpretation.fit())
}
