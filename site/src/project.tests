test "the latest swap comes first among the wishes, and then the one before it" {
  var project = Project()
  colors = List.filled(4, rgb(0))
  project.swap(Wish { role: 3, color: rgb(1) }, colors)
  project.swap(Wish { role: 1, color: rgb(2) }, colors)
  expect project.wishes.map(wish => wish.role) == [1, 3, 0, 2]
}
