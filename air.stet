// Moves quantities between two layerings of the same columns of air.
