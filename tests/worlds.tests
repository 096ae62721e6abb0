// Rules that tests draw, with inputs x and y, quantities a and b, and two tables.

import outcomes { Answer, Fraction, Rules }
import ./regions { Axis }

pub type Weight = Int where -2 <= it <= 2
pub type Amount = Int where -4 <= it <= 4
pub type Sign = below | at_most | equal | at_least | above

// (constant + x * x + y * y + a * a + b * b) / 2. Halves make fractions and singular equations
// common.
pub data Sum { constant: Amount, x: Weight, y: Weight, a: Weight, b: Weight }

// Compares a sum with 0.
pub data Test { sum: Sum, sign: Sign }

// With `is_circular`, both adjustments cancel their own quantity, and leave the tests to limit it.
pub data DrawnRow { tests: [Test?; 2], add_to_a: Sum?, add_to_b: Sum?, is_circular: Bool }

// a starts as x, and b as 0.
pub data World { first: [DrawnRow; 3], second: [DrawnRow; 2] }

pub data Inputs { x: Amount, y: Amount }

pub type TableName = first | second
pub type Wish = lowest(Axis) | highest(Axis) | earliest(TableName)
pub type Wishes = List<Wish> where it.size <= 3

// The position of a row in each table.
pub type Combination = [Int; 2]

pub const combinations: [Combination; 6] = [[0, 0], [0, 1], [1, 0], [1, 1], [2, 0], [2, 1]]

pub fn World.rows_of(self, combination: Combination) -> [DrawnRow; 2] {
  [@first[combination[0]], @second[combination[1]]]
}

pub fn DrawnRow.adjustments(self) -> (Sum, Sum) {
  if @is_circular {
    return (Sum { ..nothing, x: -2, a: 2 }, Sum { ..nothing, b: 2 })
  }

  (@add_to_a else nothing, @add_to_b else nothing)
}

const nothing = Sum { constant: 0, x: 0, y: 0, a: 0, b: 0 }

pub fn DrawnRow.present_tests(self) -> List<Test> { @tests.filter_map(test => test) }

fn Sum.written(self) -> Text {
  "({@constant} + {@x} * x + {@y} * y + {@a} * a + {@b} * b) / 2"
}

pub fn Test.written(self) -> Text {
  "{@sum.written()} {["<", "<=", "=", ">=", ">"][Int(@sign)]} 0"
}

fn Wish.written(self) -> Text {
  match self {
    :lowest(axis) => "prefer lowest {axis}"
    :highest(axis) => "prefer highest {axis}"
    :earliest(table) => "prefer earliest {table}"
  }
}

pub fn World.written(self, wishes: [Wish]) -> Text {
  var text = "input x, y\nquantity a = x\nquantity b\n"
  for (name, rows) in [("first", @first[..]), ("second", @second[..])] {
    text.add("table {name}\n")
    for at, row in rows {
      tests = row.present_tests().map(test => test.written()).join(" and ")
      (to_a, to_b) = row.adjustments()
      text.add("{at} | {tests} | a += {to_a.written()}, b += {to_b.written()}\n")
    }
  }

  text + wishes.map(wish => wish.written()).join("\n")
}

pub fn World.rules(self, wishes: [Wish] = []) -> Rules { Rules.parse(@written(wishes)) }

pub fn World.solve(self, inputs: Inputs, wishes: [Wish] = []) -> Answer {
  @rules(wishes).solve([("y", Fraction.from_int(inputs.y)), ("x", Fraction.from_int(inputs.x))])
}
