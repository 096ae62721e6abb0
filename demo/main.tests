import system { FakeStdout }

test "the demo shows one outcome, none, several and the map" {
  var stdout = FakeStdout.new()
  code = with Console = edit stdout { main() }
  expect code == 0
  expect stdout.out.utf8_lossy() == """
    A cart of 200. One outcome is consistent:
    - [discount: bulk, delivery: free] gives goods = 180, shipping = 0, total = 180

    A cart of 105. No outcome is consistent:
    - [discount: bulk, delivery: free] gives goods = 94.5, shipping = 0, total = 94.5, which breaks goods >= 100 in discount: bulk (94.5 against 100)
    - [discount: bulk, delivery: paid] gives goods = 94.5, shipping = 5, total = 99.5, which breaks goods >= 100 in discount: bulk (94.5 against 100) and total < 60 in delivery: paid (99.5 against 60)
    - [discount: none, delivery: free] gives goods = 105, shipping = 0, total = 105, which breaks goods < 100 in discount: none (105 against 100)
    - [discount: none, delivery: paid] gives goods = 105, shipping = 5, total = 110, which breaks goods < 100 in discount: none (105 against 100) and total < 60 in delivery: paid (110 against 60)

    A cart of 52. Several outcomes are consistent:
    - [discount: none, delivery: free] gives goods = 52, shipping = 0, total = 52
    - [discount: none, delivery: paid] gives goods = 52, shipping = 5, total = 57
    Preferred: [discount: none, delivery: free] gives goods = 52, shipping = 0, total = 52

    cart < 50: one outcome, [discount: none, delivery: paid]
    50 <= cart < 55: several outcomes, [discount: none, delivery: free] and [discount: none, delivery: paid]
    55 <= cart < 100: one outcome, [discount: none, delivery: free]
    100 <= cart < 1000/9: no outcome
    cart >= 1000/9: one outcome, [discount: bulk, delivery: free]

    """
}
