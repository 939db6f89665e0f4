# flightalloc
A two-level segregated-fit allocator that counts its own steps. SPEC.md says what it's for.
