// The children and their toys.

// Every toy has its own initial, which is its key on the keyboard.
pub table Toy | label: Str | initial: Str {
  bear        | "Bear"     | "b"
  car         | "Car"      | "c"
  duck        | "Duck"     | "d"
  frog        | "Frog"     | "f"
  kite        | "Kite"     | "k"
  plane       | "Plane"    | "p"
  robot       | "Robot"    | "r"
  ship        | "Ship"     | "s"
  train       | "Train"    | "t"
}

pub table Child | label: Str | their: Str {
  ada           | "Ada"      | "her"
  milo          | "Milo"     | "his"
  zoe           | "Zoe"      | "her"
}

// To ask about nobody in particular is to ask about all three.
pub fn is_asked(child: Child, about: Child?) -> Bool { about is none or about == child }

// One value for each child.
pub data Trio<T> { ada: T, milo: T, zoe: T }

pub fn Trio.of(self, child: Child) -> edit T {
  match child {
    :ada => @ada
    :milo => @milo
    :zoe => @zoe
  }
}

pub fn for_each_child<T>(value_for: fn(Child) -> T) -> Trio<T> {
  Trio { ada: value_for(:ada), milo: value_for(:milo), zoe: value_for(:zoe) }
}

test "no two toys share a key" {
  expect Set.of(Toy.all.map(toy => Text(toy.initial))).size == Toy.all.size
}
