# It'll Never Clear the Loop

A bluffing game about a marble run, for the terminal. SPEC.md describes it.
