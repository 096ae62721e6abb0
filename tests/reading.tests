// The proofs start from rules that have been read. So this writes generated formulas as text, and
// compares what the package makes of them with their values. Their numbers run far past 64 bits.

import outcomes { Fraction, Rules }
import ./samples { refusal }

type Digits = Int where it >= 1
type Places = Int where 0 <= it <= 25

// The digits, with a point that many places from their end.
data Literal { digits: Digits, places: Places, is_percent: Bool }

fn Literal.written(self) -> Text {
  padded = @digits.zero_pad(@places + 1)
  point = padded.size - @places
  decimal = if @places == 0 { padded } else { "{padded[..point]}.{padded[point..]}" }
  if @is_percent { "{decimal}%" } else { decimal }
}

fn Literal.value(self) -> Fraction {
  var value = Fraction.from_int(@digits)
  for _ in 0..@places + if @is_percent { 2 } else { 0 } {
    value = value.div(Fraction.from_int(10)) else panic("10 isn't 0")
  }

  value
}

// What a term is multiplied or divided by.
type Factor = single(Literal) | pair(Literal, Literal)

fn Factor.written(self) -> Text {
  match self {
    :single(a) => a.written()
    :pair(a, b) => "({a.written()} + {b.written()})"
  }
}

fn Factor.value(self) -> Fraction {
  match self {
    :single(a) => a.value()
    :pair(a, b) => a.value().add(b.value())
  }
}

type Term =
  | x
  | y
  | literal(Literal)
  | negated(Term)
  | sum(Term, Term)
  | difference(Term, Term)
  | multiple(Factor, Term)
  | product(Term, Factor)
  | quotient(Term, Factor)

// How tightly the text of a term holds together.
type Grip = sum | product | negation | atom

// Writes only the parentheses that the usual rules of precedence need.
fn Term.written(self, needed: Grip = :sum) -> Text {
  (grip, text): (Grip, Text) = match self {
    :x => (:atom, "x")
    :y => (:atom, "y")
    :literal(literal) => (:atom, literal.written())
    :negated(a) => (:negation, "-{a.written(:atom)}")
    :sum(a, b) => (:sum, "{a.written()} + {b.written(:product)}")
    :difference(a, b) => (:sum, "{a.written()}-{b.written(:product)}")
    :multiple(factor, a) => (:product, "{factor.written()} * {a.written(:negation)}")
    :product(a, factor) => (:product, "{a.written(:product)}*{factor.written()}")
    :quotient(a, divisor) => (:product, divided(a.written(:product), divisor))
  }

  if Int(grip) < Int(needed) { "({text})" } else { text }
}

// After a plain number and a /, a percentage needs parentheses too. percentages.tests leaves them
// out.
fn divided(dividend: Str, divisor: Factor) -> Text {
  text = divisor.written()
  is_ambiguous = dividend[dividend.size - 1].is_digit() and text.ends_with("%")
  if is_ambiguous { "{dividend} / ({text})" } else { "{dividend} / {text}" }
}

data Inputs { x: Literal, y: Literal }

fn Inputs.named(self) -> List<(Str, Fraction)> { [("y", @y.value().neg()), ("x", @x.value())] }

fn Term.value(self, inputs: Inputs) -> Fraction {
  match self {
    :x => inputs.x.value()
    :y => inputs.y.value().neg()
    :literal(literal) => literal.value()
    :negated(a) => a.value(inputs).neg()
    :sum(a, b) => a.value(inputs).add(b.value(inputs))
    :difference(a, b) => a.value(inputs).sub(b.value(inputs))
    :multiple(factor, a) | :product(a, factor) => a.value(inputs).mul(factor.value())
    :quotient(a, divisor) => a.value(inputs).div(divisor.value()) else panic("a factor isn't 0")
  }
}

fn Term.has_name(self) -> Bool { @written().has('x') or @written().has('y') }

// Finds each percentage that stands alone and is added to a name, and makes it a plain number.
// `meets_name` says whether the whole term is added to one.
fn Term.mended(self, meets_name: Bool, edit found: List<Literal>) -> Term {
  match self {
    :literal(literal) if literal.is_percent and meets_name => {
      found.push(literal)
      :literal(Literal { ..literal, is_percent: false })
    }
    :x | :y | :literal(_) => self
    :negated(a) => :negated(a.mended(meets_name, edit found))
    :sum(a, b) | :difference(a, b) => {
      left = a.mended(meets_name or b.has_name(), edit found)
      right = b.mended(meets_name or a.has_name(), edit found)
      if self is :sum(_, _) { :sum(left, right) } else { :difference(left, right) }
    }
    :multiple(factor, a) => :multiple(factor, a.mended(false, edit found))
    :product(a, factor) => :product(a.mended(false, edit found), factor)
    :quotient(a, divisor) => :quotient(a.mended(false, edit found), divisor)
  }
}

fn Term.acceptable(self, is_adjustment: Bool) -> Term {
  var found = List<Literal>()
  @mended(is_adjustment, edit found)
}

// Each place for a formula, which goes at the ?.
table Place | lines: Str                         | name: Str                     | is_adjustment: Bool {
  start     | "quantity p = ?"                   | "quantity p"                  | false
  left      | "table t\nr | ? < q"               | "table t, row r, conditions"  | false
  right     | "table t\nr | q > 0 and 0 < q < ?" | "table t, row r, conditions"  | false
  added     | "table t\nr | | q += ?"            | "table t, row r, adjustments" | true
  taken     | "table t\nr | | q += 1, q -= ?"    | "table t, row r, adjustments" | true
}

test "a formula is refused exactly when it adds a percentage of nothing to a name" (term: Term) {
  for place in Place.all {
    var found = List<Literal>()
    _ = term.mended(place.is_adjustment, edit found)
    said = refusal("input x, y\nquantity q\n{place.lines.replace("?", term.written())}")
    expect (said == "accepted") == found.is_empty()
    expect found.is_empty() or found.any(percentage => {
      said.starts_with("{place.name}: {percentage.written()} ")
        and said.contains("`{percentage.written()} *")
        and said.ends_with(" {percentage.value()}")
    })
  }
}

test "starts and adjustments come to what their text says, with nothing rounded" (
  drawn: [Term; 4],
  inputs: Inputs,
) {
  terms = List.filled_by(4, at => drawn[at].acceptable(is_adjustment: at > 0))
  rules = Rules.parse("""
    input x, y
    quantity p
    quantity q = {terms[0].written()}
    table t
      only | | q -= {terms[1].written()}, p += {terms[2].written()}, q += {terms[3].written()}
    """)

  :one(outcome) = rules.solve(inputs.named()).verdict else panic("nothing is circular")
  expect outcome.values["p"] == terms[2].value(inputs)
  expect outcome.values["q"]
    == terms[0].value(inputs).sub(terms[1].value(inputs)).add(terms[3].value(inputs))
}

table Sign | text: Str | if_less: Bool | if_equal: Bool | if_more: Bool {
  below    | "<"       | true          | false          | false
  at_most  | "<="      | true          | true           | false
  equal    | "="       | false         | true           | false
  same     | "=="      | false         | true           | false
  at_least | ">="      | false         | true           | true
  above    | ">"       | false         | false          | true
}

test "a chain breaks at each comparison that's false of its two neighbors" (
  drawn: [Term; 4],
  signs: [Sign; 3],
  inputs: Inputs,
) {
  terms = drawn.map(term => term.acceptable(is_adjustment: false))
  var chain = terms[0].written(), expected = List<(Text, Fraction, Fraction)>()
  for at, sign in signs {
    (left, right) = (terms[at].value(inputs), terms[at + 1].value(inputs))
    chain.add(" {sign.text} {terms[at + 1].written()}")
    if not [sign.if_less, sign.if_equal, sign.if_more][left.compare(right) + 1] {
      expected.push(("{terms[at].written()} {sign.text} {terms[at + 1].written()}", left, right))
    }
  }

  answer = Rules.parse("input x, y\ntable t\nonly | {chain}").solve(inputs.named())
  if answer.rejections is [rejection] {
    expect rejection.reason is :breaks(_, broken)
      and broken.map(it => (it.condition.text, it.left, it.right)) == expected
  } else {
    expect expected.is_empty()
  }
}
