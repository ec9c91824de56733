# grasp

A Stet package that refines a two-jaw grasp on a flat part. SPEC.md describes it.
