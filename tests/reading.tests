// The proofs start from rules that have been read. So this writes generated formulas as text, and
// compares what the package makes of them with their values. Their numbers run far past 64 bits.

import outcomes { Fraction, Rules }

type Digits = Int where it >= 1
type Places = Int where 0 <= it <= 25

// The digits, with a point that many places from their end.
data Literal { digits: Digits, places: Places, is_percent: Bool }

fn Literal.written(self) -> Text {
  padded = @digits.zero_pad(@places + 1)
  point = padded.size - @places
  decimal = if @places == 0 { padded } else { "{padded[..point]}.{padded[point..]}" }
  if @is_percent { "{decimal}%" } else { decimal }
}

fn Literal.value(self) -> Fraction {
  var value = Fraction.from_int(@digits)
  for _ in 0..@places + if @is_percent { 2 } else { 0 } {
    value = value.div(Fraction.from_int(10)) else panic("10 isn't 0")
  }

  value
}

type Term =
  | x
  | y
  | literal(Literal)
  | negated(Term)
  | sum(Term, Term)
  | difference(Term, Term)
  | multiple(Literal, Term)
  | product(Term, Literal)
  | quotient(Term, Literal)

// How tightly the text of a term holds together.
type Grip = sum | product | negation | atom

// Writes only the parentheses that the usual rules of precedence need.
fn Term.written(self, needed: Grip = :sum) -> Text {
  (grip, text): (Grip, Text) = match self {
    :x => (:atom, "x")
    :y => (:atom, "y")
    :literal(literal) => (:atom, literal.written())
    :negated(a) => (:negation, "-{a.written(:atom)}")
    :sum(a, b) => (:sum, "{a.written()} + {b.written(:product)}")
    :difference(a, b) => (:sum, "{a.written()}-{b.written(:product)}")
    :multiple(factor, a) => (:product, "{factor.written()} * {a.written(:negation)}")
    :product(a, factor) => (:product, "{a.written(:product)}*{factor.written()}")
    :quotient(a, divisor) => (:product, "{a.written(:product)} / {divisor.written()}")
  }

  if Int(grip) < Int(needed) { "({text})" } else { text }
}

data Inputs { x: Literal, y: Literal }

fn Inputs.named(self) -> List<(Str, Fraction)> { [("y", @y.value().neg()), ("x", @x.value())] }

fn Term.value(self, inputs: Inputs) -> Fraction {
  match self {
    :x => inputs.x.value()
    :y => inputs.y.value().neg()
    :literal(literal) => literal.value()
    :negated(a) => a.value(inputs).neg()
    :sum(a, b) => a.value(inputs).add(b.value(inputs))
    :difference(a, b) => a.value(inputs).sub(b.value(inputs))
    :multiple(factor, a) | :product(a, factor) => a.value(inputs).mul(factor.value())
    :quotient(a, divisor) => a.value(inputs).div(divisor.value()) else panic("a literal isn't 0")
  }
}

test "starts and adjustments come to what their text says, with nothing rounded" (
  terms: [Term; 4],
  inputs: Inputs,
) {
  rules = Rules.parse("""
    input x, y
    quantity p
    quantity q = {terms[0].written()}
    table t
      only | | q -= {terms[1].written()}, p += {terms[2].written()}, q += {terms[3].written()}
    """)

  :one(outcome) = rules.solve(inputs.named()).verdict else panic("nothing is circular")
  expect outcome.values["p"] == terms[2].value(inputs)
  expect outcome.values["q"]
    == terms[0].value(inputs).sub(terms[1].value(inputs)).add(terms[3].value(inputs))
}

table Sign | text: Str | if_less: Bool | if_equal: Bool | if_more: Bool {
  below    | "<"       | true          | false          | false
  at_most  | "<="      | true          | true           | false
  equal    | "="       | false         | true           | false
  same     | "=="      | false         | true           | false
  at_least | ">="      | false         | true           | true
  above    | ">"       | false         | false          | true
}

test "a chain breaks at each comparison that's false of its two neighbors" (
  terms: [Term; 4],
  signs: [Sign; 3],
  inputs: Inputs,
) {
  var chain = terms[0].written(), expected = List<(Text, Fraction, Fraction)>()
  for at, sign in signs {
    (left, right) = (terms[at].value(inputs), terms[at + 1].value(inputs))
    chain.add(" {sign.text} {terms[at + 1].written()}")
    if not [sign.if_less, sign.if_equal, sign.if_more][left.compare(right) + 1] {
      expected.push(("{terms[at].written()} {sign.text} {terms[at + 1].written()}", left, right))
    }
  }

  answer = Rules.parse("input x, y\ntable t\nonly | {chain}").solve(inputs.named())
  if answer.rejections is [rejection] {
    expect rejection.reason is :breaks(_, broken)
      and broken.map(it => (it.condition.text, it.left, it.right)) == expected
  } else {
    expect expected.is_empty()
  }
}
