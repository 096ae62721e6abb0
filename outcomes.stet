// Finds the self-consistent rows of rule tables whose outcomes alter the quantities being tested.

pub module

import ./math/fraction
import ./math/range

pub type Fraction = fraction.Fraction
pub type Range = range.Range
pub type Bound = range.Bound
