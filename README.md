# Calibrated Expert Estimates

An HTTP service that pools experts' sealed ranges for unknown quantities, weighting each expert by how well their ranges captured answers that the study already knew.
