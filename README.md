# arena
An arena allocator, as a Stet package. SPEC.md describes it.
