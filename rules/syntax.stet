// Reads the formulas, conditions and adjustments that rules are written in.

import scan { Scanner }
import ../math/formula { Comparison, Formula, compare }
import ../math/fraction { Fraction }
import ../math/linear { Constraint, Point }

// The column of each input and quantity. These run from 1 up, with no holes.
pub type Columns = Map<Text, Size>

// One comparison. The constraint decides it, and the rest is for explaining that it failed.
pub type Condition {
  pub readonly text: Text,
  pub readonly left: Formula,
  pub readonly comparison: Comparison,
  pub readonly right: Formula,
  pub readonly constraint: Constraint,
}
  claim every point: Point {
    @constraint.is_met(point) == @comparison.is_true(@left.exact_at(point), @right.exact_at(point))
  }

pub spec fn Condition.is_true(self, point: Point) -> Bool {
  @comparison.is_true(@left.exact_at(point), @right.exact_at(point))
}

pub data Adjustment { column: Size, amount: Formula }

// All or part of a formula, with what's needed to tell whether a percentage is added to a name.
type Expression {
  formula: Formula,
  // This goes by what's written, so it's true of "0 * cart".
  has_name: Bool,
  // The first percentage that hasn't been multiplied or divided.
  lone_percentage: Percentage? = none,
}

type Percentage { written: Text, value: Fraction }

const name_bytes = ascii_set_where(c => c is 'a'..='z' | 'A'..='Z' | '0'..='9' | '_')
const number_bytes = ascii_set("0123456789.")

pub fn is_name(text: Str) -> Bool {
  first = text.get(0) else return false
  not first.is_digit() and text.bytes.all(byte => name_bytes.has(byte)) and text != "and"
}

// Reads a formula such as "cart - 10% * (cart + 5)".
pub fn parse_formula(text: Str, columns: Columns) -> Formula {
  var input = scan.new(text)
  formula = read_expression(edit input, columns).formula
  expect_end(edit input, "+, -, * or /")
  formula
}

// Reads conditions such as "1 < weight <= 2 and cart >= 50", of which that has three.
pub fn parse_conditions(text: Str, columns: Columns) -> List<Condition> {
  var input = scan.new(text), conditions = List<Condition>()
  if text.is_blank() { return conditions }
  conditions.append(read_chain(edit input, columns))
  while input.eat_keyword("and", name_bytes) { conditions.append(read_chain(edit input, columns)) }
  expect_end(edit input, "`and` before another condition")
  conditions
}

// Reads adjustments such as "total -= 5, weight += 0.2".
pub fn parse_adjustments(text: Str, columns: Columns) -> List<Adjustment> {
  var input = scan.new(text), adjustments = List<Adjustment>()
  if text.is_blank() { return adjustments }
  adjustments.push(read_adjustment(edit input, columns))
  while input.eat_token(",") { adjustments.push(read_adjustment(edit input, columns)) }
  expect_end(edit input, "a comma before another adjustment")
  adjustments
}

fn expect_end(edit input: Scanner, instead: Str) {
  if input.skip_to_token() is not none { fail input.error("expected {instead}") }
}

fn read_chain(edit input: Scanner, columns: Columns) -> List<Condition> {
  var conditions = List<Condition>(), start = input.offset()
  var left = read_expression(edit input, columns).formula
  while read_comparison(edit input) is some(comparison) {
    right_start = input.offset()
    right = read_expression(edit input, columns).formula
    constraint = compare(left, comparison, right)
    text = input.text_since(start).trim()
    conditions.push(Condition { text, left, comparison, right, constraint })
    start = right_start
    left = right
  }

  if conditions.is_empty() { fail input.error("expected <, <=, =, >= or >") }
  conditions
}

fn read_comparison(edit input: Scanner) -> Comparison? {
  if input.eat_token("==") { return :equal }
  for comparison in Comparison.all {
    if input.eat_token(comparison.sign) { return comparison }
  }

  none
}

fn read_adjustment(edit input: Scanner, columns: Columns) -> Adjustment {
  column = read_name(edit input, columns)
  is_added = input.eat_token("+=")
  if not is_added and not input.eat_token("-=") { fail input.error("expected += or -=") }
  amount = read_expression(edit input, columns)
  refuse_lone_percentage(input, amount)
  Adjustment { column, amount: if is_added { amount.formula } else { amount.formula.negated() } }
}

fn read_name(edit input: Scanner, columns: Columns) -> Size {
  name = input.eat_word(name_bytes)
  if name.is_empty() {
    fail input.error("expected the name of an input or a quantity")
  }

  columns.get(name) else fail input.error("{name} isn't an input or a quantity")
}

fn read_expression(edit input: Scanner, columns: Columns) -> Expression {
  read_sum(edit input, columns) catch TooDeep(_) {
    fail input.error("parentheses may only nest 100 deep")
  }
}

fn read_sum(edit input: Scanner, columns: Columns) -> Expression {
  max_depth 101  // The stack has to have room for this, even in a browser.

  var sum = read_product(edit input, columns)
  loop {
    is_added = input.eat_token("+")
    if not is_added and not input.eat_token("-") { return sum }
    term = read_product(edit input, columns)
    sum = Expression {
      formula: sum.formula.plus(if is_added { term.formula } else { term.formula.negated() }),
      has_name: sum.has_name or term.has_name,
      lone_percentage: sum.lone_percentage else term.lone_percentage,
    }

    if sum.has_name { refuse_lone_percentage(input, sum) }
  }
}

// "total -= 10%" would take off 0.1, where its author most likely meant a tenth of something.
fn refuse_lone_percentage(input: Scanner, expression: Expression) {
  percentage = expression.lone_percentage else return
  fail input.error(
    "{percentage.written} is a percentage of nothing, so multiply it by what it's a percentage of, "
      + "as in `{percentage.written} * ...`, or write the plain number {percentage.value}"
  )
}

fn read_product(edit input: Scanner, columns: Columns) -> Expression {
  var product = read_factor(edit input, columns)
  loop {
    is_multiplied = input.eat_token("*")
    if not is_multiplied and not input.eat_token("/") { return product }
    factor = read_factor(edit input, columns)
    formula = if is_multiplied {
      multiply(product.formula, factor.formula)
        else fail input.error("one side of * has to be a number, or the formula isn't linear")
    } else {
      divisor = factor.formula.as_constant()
        else fail input.error("a divisor has to be a number, or the formula isn't linear")
      inverse = Fraction.from_int(1).div(divisor) else fail input.error("can't divide by 0")
      product.formula.times(inverse)
    }

    // No percentage on either side stands alone now.
    product = Expression { formula, has_name: product.has_name or factor.has_name }
  }
}

fn multiply(a: Formula, b: Formula) -> Formula? {
  if a.as_constant() is some(factor) { b.times(factor) } else { a.times(try b.as_constant()) }
}

fn read_factor(edit input: Scanner, columns: Columns) -> Expression {
  is_negated = input.eat_token("-")
  next = input.skip_to_token() else fail input.error("expected a number or a name")
  var factor = if input.eat_token("(") {
    inner = read_sum(edit input, columns)
    input.expect_token(")")
    inner
  } else if number_bytes.has(next) {
    read_number(edit input, columns)
  } else {
    column = read_name(edit input, columns)
    Expression { formula: Formula.variable(columns.size + 1, column), has_name: true }
  }

  if is_negated { factor.formula = factor.formula.negated() }
  factor
}

fn read_number(edit input: Scanner, columns: Columns) -> Expression {
  start = input.offset()
  digits = input.eat_while(number_bytes)
  is_percentage = input.eat_token("%")
  value = Fraction.read(if is_percentage { "{digits}/100" } else { "{digits}" })
    else fail input.error("{digits} isn't a number")
  if not is_percentage { refuse_fraction_before_percent(input, digits) }
  Expression {
    formula: Formula.constant(columns.size + 1, value),
    has_name: false,
    lone_percentage: if is_percentage {
      Percentage { written: input.text_since(start), value }
    } else {
      none
    },
  }
}

// "1/2%" would come to 50, where its author may have meant half a percent. `top` is a plain number
// that has just been read.
fn refuse_fraction_before_percent(input: Scanner, top: Str) {
  var ahead = copy input
  if not ahead.eat_token("/") { return }
  bottom = ahead.eat_word(number_bytes)
  if ahead.eat_token("%") and Fraction.read(bottom) is not none {
    fail input.error(
      "{top}/{bottom}% has two meanings, so write `({top}/{bottom} * 1%)` for {top}/{bottom} of a "
        + "percent, or `{top} / ({bottom}%)` to divide by {bottom}%"
    )
  }
}
