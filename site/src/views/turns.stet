// A division's turns in a row, each with the toy that a replay gives it.
import ../rules/cast { Toy }
import ../rules/division { Division }
import ../rules/verdict { is_stray }
import ./child_art { Face }
import ./toy_art { ToyIcon }

// With `is_stopped`, the turn after the last of `picks` gets a question mark.
pub view Turns(division: Division, picks: [Toy], is_stopped: Bool) {
  <ol class="turns" aria-label="Turns">
    for turn, child in division.turns key turn {
      <li data-child={child.name}>
        <Face child={child}/>
        <span class="sr-only">{child.label}</span>
        if picks.get(turn) is some(toy) {
          <Pick toy={toy} is_wrong={is_stray(division, turn, toy)}/>
        } else if turn == picks.size and is_stopped {
          <span class="slot stop">"?"</span>
        } else {
          <span class="slot"></span>
        }
      </li>
    }
  </ol>
}

view Pick(toy: Toy, is_wrong: Bool) {
  <span class="slot taken" class.stray={is_wrong}>
    <ToyIcon key={toy} toy={toy}/>
    <span class="sr-only">
      "takes the {toy.name}"
      if is_wrong { ", wrongly" }
    </span>
  </span>
}
