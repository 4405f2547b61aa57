# Tether test flight logger

A UDP server that logs a kite line's tension during test flights. SPEC.md says what it's for.
