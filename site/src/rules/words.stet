// How the page puts things into English.
import ./cast { Toy }
import ./clue { Opinion }

const days = ["Monday", "Tuesday", "Wednesday", "Thursday", "Friday", "Saturday"]
const numbers = ["no", "one", "two", "three", "four", "five", "six", "seven"]
const ordinals = ["1st", "2nd", "3rd", "4th", "5th", "6th", "7th"]

// The children tried one division a day, so that's what each is called.
pub fn day(division: Int) -> Str { days[division] }

pub fn number(count: Int) -> Str { numbers[count] }

pub fn ordinal(rank: Int) -> Str { ordinals[rank] }

// Gives "a", "a or b", or "a, b or c".
pub fn series(items: [Text], conjunction: Str) -> Text {
  last = items.last() else return ""
  if items.size == 1 { last } else { "{items[..items.size - 1].join(", ")} {conjunction} {last}" }
}

// Gives "the bear, car and kite".
pub fn the_toys(toys: [Toy], conjunction: Str) -> Text {
  "the {series(toys.map(toy => Text(toy.name)), conjunction)}"
}

// A sentence is in pieces, so that a toy's picture can go beside its name.
pub type Piece = words(Text) | toy(Toy)

pub fn say(opinion: Opinion, toy_count: Size) -> List<Piece> {
  match opinion {
    :prefers(better, worse) => [
      :words("I like the "),
      :toy(better),
      :words(" more than the "),
      :toy(worse),
      :words("."),
    ]
    :ranks(toy, 0) => about(toy, "is my favorite")
    :ranks(toy, rank) if rank == toy_count - 1 => about(toy, "is my least favorite")
    :ranks(toy, rank) => about(toy, "is my {ordinal(rank)} favorite")
    :in_top(toy, count) => about(toy, "is in my top {number(count)}")
    :in_bottom(toy, count) => about(toy, "is in my bottom {number(count)}")
  }
}

fn about(toy: Toy, verdict: Str) -> List<Piece> {
  [:words("The "), :toy(toy), :words(" {verdict}.")]
}
