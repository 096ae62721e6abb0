// The same rules give the same answers, whichever line endings and spaces their text has.

import outcomes { Definition, InvalidRules, Quantity, Row, Rules, Table }
import ../math/shorthand { number }
import ./samples { brief, refusal, shop, solve }

test "a comment ends with its line" {
  ending = each("\n", "\r\n", "\r", "\u{2028}", "\u{2029}")
  rules = "input cart\nquantity total = cart\ntable discount\nnone | # always allowed{ending}"
    + "bulk | total >= 100 | total -= 10% * cart\nprefer lowest total"
  expect solve(rules, "cart", "200").verdict is :several(outcomes, :preferred(best))
    and outcomes.map(brief) == ["none: 200", "bulk: 180"]
    and brief(best) == "bulk: 180"
}

test "line numbers count every ending, and CR LF as one" {
  expect refusal("input cart\rquantity total = cart\r\n\noops").starts_with("line 4: ")
  expect refusal("\r\r\n\n\r\u{2028}\n\r\u{2029}\noops").starts_with("line 10: ")
}

test "a no-break space in text is an ordinary one" {
  pasted = each(shop.replace("  ", "\u{a0}\u{a0}"), shop.replace(" ", "\u{a0}"))
  :one(outcome) = solve(pasted, "cart", "200").verdict else panic("only bulk fits")
  expect brief(outcome) == "bulk: 180"
  expect outcome.rows.keys() == ["discount"]
}

test "a no-break space doesn't make a second row's name different" {
  expect refusal("table discount\nbulk |\nbulk\u{a0}|")
    == "table discount, row bulk: that name is already in use"
}

test "names that are given as data stay as they are" {
  (table, names): (Text, List<Text>) = ("a\u{a0}b", ["bulk", "bulk\u{a0}", "\u{a0}a\r\u{2028}b"])
  rows = names.map(name => Row { name })
  rules = Rules.new(Definition { tables: [Table { name: table, rows }] })
  expect rules.solve([]).verdict is :several(outcomes, _)
    and outcomes.map(outcome => outcome.rows[table]) == names
}

fn starting_as(start: Str) -> Rules {
  Rules.new(Definition { inputs: ["cart"], quantities: [Quantity { name: "total", start }] })
}

test "a formula that's given as data can't have the spaces and line endings that text can" {
  expect starting_as("cart + 5").solve([("cart", number("200"))]).verdict is :one(outcome)
    and outcome.rows.is_empty()
    and outcome.values["total"] == number("205")
  space = each("\u{a0}", "\u{2028}", "\u{2029}")
  expect starting_as("cart{space}+ 5") fails InvalidRules { place: "quantity total", .. }
}

// These have every kind of line, and a cart of 200 has two outcomes and two rejections.
const checkout = """
  input cart
  quantity total = cart + fee
  quantity fee
  table volume discount
    bulk order | total >= 100 and cart > 0 | total -= 10 % * cart, fee += 1
    none | total < 100
  table post
    first class | | fee += 5
    second class |
  prefer earliest volume discount
  prefer lowest total
  """

table Ending          | text: Str {
  lf                  | "\n"
  cr_lf               | "\r\n"
  cr                  | "\r"
  line_separator      | "\u{2028}"
  paragraph_separator | "\u{2029}"
}

// What follows a line. Each ending after the first leaves a blank line, unless it's a CR's LF.
data Tail { has_comment: Bool, first: Ending, more: List<Ending> }

test "any mix of line endings gives the same answer, and the right line number" (
  tails: [Tail; 11],
) {
  var text = "", line_count = 0
  for at, line in checkout.lines() {
    tail = tails[at]
    text.add("{line}{if tail.has_comment { "# a note" } else { "" }}{tail.first.text}")
    line_count += 1
    var last = tail.first
    for ending in tail.more {
      text.add(ending.text)
      if (last, ending) != (:cr, :lf) { line_count += 1 }
      last = ending
    }
  }

  expect solve(text, "cart", "200") == solve(checkout, "cart", "200")
  expect refusal("{text}oops").starts_with("line {line_count + 1}: ")
}

// Returns the answer with its rejections, or else why the rules are refused.
fn reading(text: Str) -> Text {
  rules = Rules.parse(text) catch e { return e.text() }
  answer = rules.solve([("cart", number("200"))]) catch e { return e.text() }
  "{answer}\n{answer.rejections}"
}

// The extra space can go anywhere, so it also indents a line, ends one or breaks a word.
test "any mix of spaces gives the same answer or refusal" (extra_at: u16, is_no_break: [Bool; 64]) {
  var ordinary: Text = checkout, pasted = ""
  ordinary.insert(Int(extra_at) % (checkout.size + 1), " ")
  for at, word in ordinary.split_text(" ") {
    if at > 0 {
      pasted.add(if is_no_break[at] { "\u{a0}" } else { " " })
    }

    pasted.add(word)
  }

  expect reading(pasted) == reading(ordinary)
}
