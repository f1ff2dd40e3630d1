# Four Tugs, One Ship

A cooperative game for three to five friends, served over plain TCP. SPEC.md describes it.
