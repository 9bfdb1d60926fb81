// Decides which experts are too poorly calibrated to have any weight.
import json { Json }

pub type Cutoff = F64 where 0.0 <= it <= 1.0, "must be from 0 to 1"

// What the coordinator chose before the round. Studies that were saved before there was a choice
// are read with these defaults, so changing one would change closed studies.
pub data Method { cutoff: Cutoff = 0.0, optimise: Bool = false }
pub Method is Json
