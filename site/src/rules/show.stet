// Everything that the person has entered.
import json { Json }
import ../sound/band { Band }
import ./likeness { Percent }
import ./pace { Pace }
import ./timeline { Timeline }
import ./tune { Tune }

// `threshold` is the least smoothness that a jump needs to count as a join.
pub data Show {
  tune: Tune,
  pace: Pace,
  timeline: Timeline,
  threshold: Percent = 65,
  band: Band = :swing,
}

pub Show is Json
