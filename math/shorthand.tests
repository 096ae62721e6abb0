// Short ways for any test to write a number or a constraint.

import big { Integer }
import ./fraction { Fraction }
import ./linear { Constraint, Relation }

pub fn number(text: Str) -> Fraction { Fraction.read(text) else panic("not a number: {text}") }

// The terms are a constant, and then the coefficients of x, y and so on.
pub fn says(terms: [Int], relation: Relation) -> Constraint {
  Constraint { terms: terms.map(term => Integer.from_int(term)), relation }
}
