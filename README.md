# Night Market Grills

A drafting game for two to five cooks, served over TCP. SPEC.md describes it.
