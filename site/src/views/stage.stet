// The playroom in a replay. Each toy is on the rug until it's picked, and then in a child's crate.
import ../rules/cast { Child, Toy }
import ../rules/division { Division }
import ../rules/verdict { is_stray }
import ./child_art { Head, Mood }
import ./toy_art { ToyShape }

const middle = 300
const rug_spacing = 68
const crate_spacing = 54

// `stuck` is the child whose pick isn't settled, and `choices` has what they might take.
pub view Stage(toys: [Toy], division: Division, picks: [Toy], stuck: Child?, choices: [Toy]) {
  <svg class="stage" viewBox="0 0 600 330" aria-hidden="true">
    <Rug/>
    for child in Child.all {
      <Sitter child={child} mood={mood_of(child, division, picks, stuck)}/>
    }
    for toy in toys {
      (x, y) = position(toy, toys, division, picks)
      <g
        class="piece"
        class.choice={choices.has(toy)}
        data-toy={toy.name}
        data-holder={if picks.find(toy) is some(turn) { division.turns[turn].name } else { "rug" }}
        style.translate="{x}px {y}px"
      >
        <circle class="halo" r="32"/>
        <g transform="scale(1.15) translate(-24 -24)"><ToyShape toy={toy}/></g>
        if picks.find(toy) is some(turn) and is_stray(division, turn, toy) { <Cross/> }
      </g>
    }
    for child in Child.all { <Crate child={child}/> }
  </svg>
}

fn seat(child: Child) -> Int { middle + (Int(child) - 1) * 195 }

// Where the toy's center is. The rug's toys are staggered, and a crate fills from the left.
fn position(toy: Toy, toys: [Toy], division: Division, picks: [Toy]) -> (Int, Int) {
  if picks.find(toy) is some(turn) {
    child = division.turns[turn]
    slot = division.turns[..turn].count(other => other == child)
    slots = division.turns.count(other => other == child)
    return (spread(seat(child), slot, slots, crate_spacing), 268)
  }

  place = toys.find(toy) else panic("the toy isn't in the box")
  (spread(middle, place, toys.size, rug_spacing), if place % 2 == 0 { 76 } else { 58 })
}

fn spread(center: Int, place: Int, count: Int, spacing: Int) -> Int {
  center + (2 * place - (count - 1)) * spacing / 2
}

fn mood_of(child: Child, division: Division, picks: [Toy], stuck: Child?) -> Mood {
  if stuck == child { return :puzzled }

  // A child is cross when someone else takes a toy that ended up in their pile.
  is_robbed = division.piles.of(child)
    .any(toy => picks.find(toy) is some(turn) and is_stray(division, turn, toy))
  if is_robbed { :cross } else { :glad }
}

view Rug() {
  <ellipse class="rug" cx={middle} cy="72" rx="290" ry="66"/>
  <ellipse class="stitches" cx={middle} cy="72" rx="278" ry="57"/>
}

view Sitter(child: Child, mood: Mood) {
  <g data-child={child.name} data-mood={mood.name} transform="translate({seat(child)} 0)">
    <path class="shirt outlined" d="M-62 300q2-82 62-82t62 82z"/>
    <path class="shirt outlined" d="M-36 256q-4 18-4 40M36 256q4 18 4 40"/>
    for side in [-1, 1] {
      <circle class="hand outlined" cx={side * 52} cy="288" r="11"/>
    }
    <g transform="translate(-50 136) scale(2.1)"><Head child={child} mood={mood}/></g>
    if mood == :puzzled {
      <g class="thought">
        <circle cx="45" cy="190" r="4"/>
        <circle cx="68" cy="168" r="21"/>
        <text x="68" y="178">"?"</text>
      </g>
    }
  </g>
}

view Crate(child: Child) {
  <g data-child={child.name} transform="translate({seat(child)} 0)">
    <path class="crate outlined" d="M-86 292h172v20q0 14-14 14H-72q-14 0-14-14z"/>
    <text class="name" y="316">{child.label}</text>
  </g>
}

view Cross() {
  <g class="cross" transform="translate(18 -22)">
    <circle r="11"/>
    <path d="M-4-4 4 4M4-4-4 4"/>
  </g>
}
