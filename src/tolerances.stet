// The city's tolerances.
import json { Json }
import ./lengths { Allowance, Unit }

pub data Tolerances {
  unit: Unit,
  side: Allowance,  // How far a room's side may be from its planned length.
  gain_against_loss: Allowance,  // How far a moved wall's gain may be from its loss.
  partition: Allowance,  // The most that a new partition takes from the room that it divides.
}

pub Tolerances is Json
