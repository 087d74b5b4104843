# samearea
Reduces a polygon's corners without changing the area of any of its rings. SPEC.md describes it.
