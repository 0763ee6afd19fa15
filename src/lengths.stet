// Exact lengths. All the files of one inspection use the same unit, so nothing is ever converted.
import json { Json }

pub type Unit = m | cm | mm | ft | inch

pub Unit is Json

// A length or a difference between two lengths.
pub type Length = Decimal(3)

// These are the ranges that a file may give. A million is far past any house, even in millimeters.
pub type Side = Length where 0 < it <= 1_000_000
pub type Allowance = Length where 0 <= it <= 1_000_000
pub type Coordinate = Length where -1_000_000 <= it <= 1_000_000

// A side of the rectangle around several rooms, which can reach from one end of a plan to the
// other.
pub type Span = Length where 0 < it <= 3_000_000
