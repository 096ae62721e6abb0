type Top = Int where -4 <= it <= 4
type Bottom = Int where 1 <= it <= 6
data Small { top: Top, bottom: Bottom }

fn Small.exact(self) -> Fraction { ratio(Integer.from_int(@top), Integer.from_int(@bottom)) }

// a * x + b * y + c
data Plane { a: Small, b: Small, c: Small }

fn Plane.formula(self) -> Formula {
  Formula.variable(3, 1)
    .times(@a.exact())
    .plus(Formula.variable(3, 2).times(@b.exact()))
    .plus(Formula.constant(3, @c.exact()))
}

fn Plane.at(self, x: Small, y: Small) -> Fraction {
  @a.exact().mul(x.exact()).add(@b.exact().mul(y.exact())).add(@c.exact())
}

fn point(x: Small, y: Small) -> Point {
  Point.origin(3).with_value(1, x.exact()).with_value(2, y.exact())
}

test "a point keeps the values that it's given" (x: Small, y: Small) {
  expect point(x, y).value(1) == x.exact() and point(x, y).value(2) == y.exact()
  expect fixed_at(3, 1, y.exact()).holds_at(point(x, y)) == (x.exact() == y.exact())
}

test "a formula has the value that fractions give" (plane: Plane, x: Small, y: Small) {
  expect plane.formula().value_at(point(x, y)) == plane.at(x, y)
  expect plane.formula().negated().value_at(point(x, y)) == plane.at(x, y).neg()
  expect (plane.formula().as_constant() is not none) == (plane.a.top == 0 and plane.b.top == 0)
}

test "a comparison holds when the values compare so" (
  left: Plane,
  right: Plane,
  x: Small,
  y: Small,
) {
  order = left.at(x, y).compare(right.at(x, y))
  holding = Comparison.all.filter(comparison => {
    compare(left.formula(), comparison, right.formula()).holds_at(point(x, y))
  })

  expect holding.map(comparison => comparison.sign).join(" ")
    == ["<= <", "<= >= =", ">= >"][order + 1]
}
