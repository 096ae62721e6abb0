// The same rules give the same answers, whichever line endings and spaces their text has.

import ./samples { brief, refusal, solve }

test "a comment ends with its line" {
  ending = each("\n", "\r\n", "\r", "\u{2028}", "\u{2029}")
  rules = "input cart\nquantity total = cart\ntable discount\nnone | # always allowed{ending}"
    + "bulk | total >= 100 | total -= 10% * cart\nprefer lowest total"
  expect solve(rules, "cart", "200").verdict is :several(outcomes, :preferred(best))
    and outcomes.map(brief) == ["none: 200", "bulk: 180"]
    and brief(best) == "bulk: 180"
}

test "line numbers count every ending, and CR LF as one" {
  expect refusal("input cart\rquantity total = cart\r\n\noops").starts_with("line 4: ")
  expect refusal("\r\r\n\n\r\u{2028}\n\r\u{2029}\noops").starts_with("line 10: ")
}
