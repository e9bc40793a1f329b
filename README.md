# laplace

Recovers a function of time from its Laplace transform. SPEC.md describes it.
