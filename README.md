# coalesced

A heap with coalesced reference counting, as a Stet package. SPEC.md describes it.
