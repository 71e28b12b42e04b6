import ./color { rgb }

test "the latest swap comes first among the wishes, and then the one before it" {
  var swaps = Swaps {}
  colors = List.filled(4, rgb(0))
  swaps.add(Wish { role: 3, color: rgb(1) }, colors)
  swaps.add(Wish { role: 1, color: rgb(2) }, colors)
  expect swaps.wishes.map(wish => wish.role) == [1, 3, 0, 2]
}
