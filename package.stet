stet 56 sha384:658c0ceddce032c2ec93ad0d6c2df790ca35b82e3f3ce2910de0543e517042ed50e513aa28f6096ac7d51be6bb79e9c1

// The sites that the page may load from or send to. It checks each address against this as it runs (stet doc NEEDS, Pages).
limits site
  may connect to self

  // The rules and the work can't see the units or the rounding, so neither can change a verdict.
  only site/src/state/focus, site/src/views/ may use site/src/state/prefs.stet
  only site/src/app, site/src/views/ may use site/src/state/focus.stet, site/src/views/
  only site/src/drawing/, site/src/state/focus, site/src/state/prefs, site/src/views/, site/src/words/ may use site/src/words/

  // Nor can the display's settings reach the work.
  only site/src/app, site/src/state/comparisons, site/src/state/focus, site/src/views/ may use site/src/state/work.stet

ui site/
