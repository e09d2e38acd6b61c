// How the page puts things into English.
import ./cast { Child, Toy }
import ./clue { Opinion }
import ./comparison { Comparison }
import ./notes { Mark, Spot }

const days = ["Monday", "Tuesday", "Wednesday", "Thursday", "Friday", "Saturday"]
const numbers = ["no", "one", "two", "three", "four", "five", "six", "seven"]
const ordinals = ["1st", "2nd", "3rd", "4th", "5th", "6th", "7th"]

// The children tried one division a day, so that's what each is called.
pub fn day(division: Int) -> Str { days[division] }

pub fn number(count: Int) -> Str { numbers[count] }

pub fn ordinal(rank: Int) -> Str { ordinals[rank] }

pub fn rank_name(rank: Int, toy_count: Size) -> Text {
  if rank == 0 { return "favorite" }
  if rank == toy_count - 1 { "least favorite" } else { "{ordinal(rank)} favorite" }
}

// Gives "a", "a or b", or "a, b or c".
pub fn series(items: [Text], conjunction: Str) -> Text {
  last = items.last() else return ""
  if items.size == 1 { last } else { "{items[..items.size - 1].join(", ")} {conjunction} {last}" }
}

// Gives "the bear, car and kite".
pub fn the_toys(toys: [Toy], conjunction: Str) -> Text {
  "the {series(toys.map(toy => Text(toy.name)), conjunction)}"
}

// A sentence is in pieces, so that a toy's picture can go beside its name.
pub type Piece = words(Text) | toy(Toy)

pub fn say(opinion: Opinion, toy_count: Size) -> List<Piece> {
  match opinion {
    :prefers(better, worse) => [
      :words("I like the "),
      :toy(better),
      :words(" more than the "),
      :toy(worse),
      :words("."),
    ]
    :ranks(toy, rank) => about(toy, "is my {rank_name(rank, toy_count)}")
    :in_top(toy, count) => about(toy, "is in my top {number(count)}")
    :in_bottom(toy, count) => about(toy, "is in my bottom {number(count)}")
  }
}

pub fn plain(pieces: [Piece]) -> Text {
  var sentence = ""
  for piece in pieces {
    match piece {
      :words(text) => sentence.add(text)
      :toy(toy) => sentence.add(toy.name)
    }
  }

  sentence
}

fn about(toy: Toy, verdict: Str) -> List<Piece> {
  [:words("The "), :toy(toy), :words(" {verdict}.")]
}

// Gives "Ada's 2nd".
pub fn spot_name(spot: Spot) -> Text { "{spot.child.label}'s {ordinal(spot.rank)}" }

// Gives "Ada likes the kite more than the robot".
pub fn liking(child: Child, it: Comparison) -> Text {
  "{child.label} likes the {it.better.name} more than the {it.worse.name}"
}

pub fn describe(mark: Mark) -> Text {
  match mark {
    :blank => "blank"
    :placed(toy) => "the {toy.name}"
    :inferred(toy) => "the {toy.name}, by elimination"
    :one_of(toys) if toys.is_empty() => "no toy is left"
    :one_of(toys) => the_toys(toys, "or")
  }
}
