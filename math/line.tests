import ./shorthand { number }

fn line(slope: Str, intercept: Str) -> Line {
  Line { slope: number(slope), intercept: number(intercept) }
}

expect line("0.9", "4.99").value_at(number("200")) == number("184.99")
expect Line.flat(number("7")).value_at(number("-1/3")) == number("7")
expect Line.through(number("2"), number("1"), number("5"), number("2")) == line("1/3", "1/3")
expect line("2", "-3").negated() == line("-2", "3")
expect line("1", "-10").crossing(line("0.9", "0")) == number("100")
expect line("1", "-10").crossing(line("1", "0")) is none

fn written(slope: Str, intercept: Str) -> Text { line(slope, intercept).describe("cart") }

test written {
  "0.9", "4.99"  => "0.9 * cart + 4.99"
  "1", "-10"     => "cart - 10"
  "0", "100"     => "100"
  "0", "0"       => "0"
  "0", "-0.5"    => "-0.5"
  "1", "0"       => "cart"
  "-1", "100"    => "-cart + 100"
  "10/11", "0"   => "10/11 * cart"
  "-2/3", "-1/3" => "-2/3 * cart - 1/3"
}
