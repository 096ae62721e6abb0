import ./shorthand { number }

type Usd = Decimal(2)
type NonZero = i16 where it != 0

fn over(top: Int, bottom: Int) -> Fraction {
  ratio(Integer.from_int(top), Integer.from_int(bottom))
}

expect number("0.1").add(number("0.2")) == number("0.3")
expect number("6/-4") == number("-1.50")
expect number("-.5") == over(-1, 2)
expect number("1").div(number("0")) is none

test "what isn't a number is refused" {
  expect Fraction.read(
    each("", ".", "-", ".-5", "1.2.3", "1/0", "1/", "1/2/3", "1e3", " 1", "1,000")
  ) is none
}

test "a number prints as a decimal only when that's exact" {
  text = each("0", "100", "-7", "94.5", "-0.05", "100.001", "0.0009765625", "1000/9", "-1/6")
  expect "{number(text)}" == text
}

test "what's printed reads back" (top: Int, bottom: NonZero) {
  expect Fraction.read(over(top, bottom).text()) == over(top, bottom)
}

test "arithmetic agrees with whole numbers" (a: i16, b: NonZero, c: NonZero, d: NonZero) {
  (left, right) = (over(a, b), over(c, d))
  (ad, cb, bd) = (Int(a) * d, Int(c) * b, Int(b) * d)
  expect left.add(right) == over(ad + cb, bd)
  expect left.sub(right) == over(ad - cb, bd)
  expect left.mul(right) == over(Int(a) * c, bd)
  expect left.div(right) == over(ad, cb)
  expect left.compare(right) == (ad - cb).sign() * bd.sign()
}

test "nothing overflows" {
  huge = number("1" + "0".repeat(6_000))
  expect huge.add(over(1, 3)).sub(huge) == over(1, 3)
  expect huge.to_decimal<Usd>(:down) is none
}

test "rounding happens only on request" {
  price: Usd = 19.99
  expect Fraction.from_decimal(price) == number("19.99")
  expect number("1000/9").to_decimal<Usd>(:ceiling) == Usd.read("111.12")
  expect number("-1/8").to_fixed(2, :half_even) == "-0.12"
  expect number("-1/1000").to_fixed(2, :half_up) == "0.00"
  expect number("2.5").to_fixed(0, :half_up) == "3"
}

test "each kind of rounding agrees with that of whole numbers" (
  top: i32,
  bottom: NonZero,
  rounding: Round,
) {
  cents =
    Int(top).mul_div(100 * Int(bottom).sign(), Int(bottom).abs(), rounding) else panic("it's small")
  expect over(top, bottom).to_decimal<Usd>(rounding)?.units == cents
  expect number(over(top, bottom).to_fixed(2, rounding)) == over(cents, 100)
}

test "equal numbers are ==, however large their common factor" (
  top: Int,
  bottom: NonZero,
  factor: NonZero,
) {
  scale = Integer.from_int(factor).pow(40)
  expect ratio(Integer.from_int(top).mul(scale), Integer.from_int(bottom).mul(scale))
    == over(top, bottom)
}
