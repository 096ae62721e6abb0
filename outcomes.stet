// Finds the self-consistent rows of rule tables whose outcomes alter the quantities being tested.

pub module

import ./math/fraction

pub type Fraction = fraction.Fraction
