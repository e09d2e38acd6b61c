import ../rules/division { Piles }
import ../rules/helpers { toys_of }

test "a toy lies on the rug until it's picked, and then goes to its child's crate" {
  toys = toys_of("bcdf")
  division = Division {
    scheme: :back_and_forth,
    turns: [:milo, :ada, :zoe, :zoe],
    piles: Piles { ada: toys_of("c"), milo: toys_of("b"), zoe: toys_of("df") },
  }

  expect Child.all.map(seat) == [105, 300, 495]
  expect toys.map(toy => position(toy, toys, division, []))
    == [(198, 76), (266, 58), (334, 76), (402, 58)]
  expect toys.map(toy => position(toy, toys, division, toys_of("bcfd")))
    == [(300, 268), (105, 268), (522, 268), (468, 268)]
}
