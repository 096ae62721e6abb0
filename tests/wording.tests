import outcomes { InvalidInput, Rules }
import ./samples { shares, solve }

// demo/main.tests has the more usual answers.

test "infinitely many outcomes are shown by an example and ranges" {
  expect "{solve(shares, "pot", "12")}" == """
    Several outcomes are consistent:
    - [split: fair] gives mine = 3, yours = 9, one of infinitely many with 3 <= mine <= 5 and 7 <= yours <= 9
    None is chosen, as no preference is declared.
    """
}

test "a tie is shown" {
  expect "{solve("input x\nquantity y\ntable t\na |\nb |\nprefer lowest y", "x", "0")}".ends_with(
    "leave a tie:\n- [t: a] gives y = 0\n- [t: b] gives y = 0"
  )
}

test "it's said when no outcome is best" {
  expect "{solve("input x\nquantity y = y\ntable t\na | y > x\nprefer lowest y", "x", "0")}".ends_with(
    "with y > 0\nNone is chosen, as each has another that's preferred to it."
  )
}

test "rules with no quantities show no values" {
  expect "{solve("input x\ntable t\na | x > 1", "x", "0")}"
    == "No outcome is consistent:\n- [t: a], which breaks x > 1 in t: a (0 against 1)"
}

test "a rejection with no values to show names its cause" {
  expect "{solve(shares, "pot", "9").rejections[0]}"
    == "[split: fair] has no values that meet mine >= 3 in split: fair and yours >= 7 in split: fair"
  expect "{solve("input x\nquantity y = x\ntable t\na | | y += y", "x", "1").rejections[0]}"
    == "[t: a] has no values that fit the formulas for y"
}

test "a wrong input is named" {
  _ = Rules.parse(shares).solve([]) catch e {
    expect "{e}" == "the input pot needs a value"
    return
  }

  panic("pot has no value")
}

expect "{InvalidInput.unknown("tip")}" == "the rules have no input named tip"
expect "{InvalidInput.repeated("pot")}" == "the input pot is given twice"
