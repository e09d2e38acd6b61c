import ./division { Piles }
import ./helpers { toys_of }

fn day(ada: Str, milo: Str, zoe: Str) -> Division {
  piles = Piles { ada: toys_of(ada), milo: toys_of(milo), zoe: toys_of(zoe) }
  Division { scheme: :rotation, turns: [], piles }
}

test "the unluckiest child counts, and days that tie are all named" {
  // To everyone, the bear is worth 5 points, and so on down to 1 for the kite.
  rankings = cast.for_each_child(_ => toys_of("bcdfk"))
  days = [day("bf", "cd", "k"), day("bk", "cf", "d"), day("bc", "d", "fk"), day("d", "bk", "cf")]
  expect days.map(division => gap(division, rankings)) == [6, 3, 6, 3]
  expect fairest(days, rankings) == [1, 3]
}
