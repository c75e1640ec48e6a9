# measured

Measured values that remember their independent sources of error, so that formulas propagate
uncertainty correctly even when the same reading enters more than once.
