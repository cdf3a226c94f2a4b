# Escalating algebra job queue

A TCP server that hands algebra computations to workers. SPEC.md says what it's for.
