// What the player has to go on: a card for each division, and one for the remarks.
import icons { Icon }
import ../game
import ../hints
import ../rules/cast { Child, Toy }
import ../rules/clue { Remark }
import ../rules/division { Division }
import ../rules/fairness { points }
import ../rules/replay { replay }
import ../rules/verdict { Verdict, judge_division, judge_remark }
import ../rules/words
import ./child_art { Face }
import ./replay_dialog { ReplayDialog }
import ./toy_art { ToyIcon }
import ./turns { Turns }

// Pointing at a toy in one pile picks it out in all of them, to show where it went on other days.
var spotlit: Toy? = none

pub view Evidence() {
  // A toy that's removed from under the pointer never hears it leave.
  task clear_spotlight { @spotlit = none }

  <section class="evidence" aria-label="Evidence">
    <div class="days">
      for index, division in game.puzzle.divisions key index {
        <DivisionCard index={index} division={division}/>
      }
    </div>
    <article
      class="clue remarks"
      class.whole-row={game.puzzle.divisions.size % 2 == 0}
      aria-label="Overheard"
    >
      <header><h2>"Overheard " <small>"They never fib"</small></h2></header>
      <ul>
        for index, remark in game.puzzle.remarks key index {
          <Speech index={index} remark={remark}/>
        }
      </ul>
    </article>
  </section>
}

view DivisionCard(index: Int, division: Division) {
  var is_replaying = false
  live verdict = judge_division(division, game.candidates)

  <article
    class="clue division"
    class.hinted={hints.points_at(:division(division))}
    id={hints.division_id(index)}
    aria-label={words.day(index)}
    data-verdict={@verdict.name}
  >
    <header>
      <h2>"{words.day(index)} " <small>{division.scheme.title}</small></h2>
      <VerdictBadge verdict={@verdict}/>
      <button
        class="small replay"
        aria-label="Replay {words.day(index)}"
        on.click={@is_replaying = true}
      >
        <Icon name={icons.play}/>"Replay"
      </button>
    </header>
    <Turns division={division} picks={replay(game.candidates, division.turns)} is_stopped={true}/>
    <ul class="piles" aria-label="Piles">
      for child in Child.all { <Pile child={child} division={division}/> }
    </ul>
    if @is_replaying {
      <ReplayDialog day={words.day(index)} division={division} on.close={@is_replaying = false}/>
    }
  </article>
}

view Pile(child: Child, division: Division) {
  live toys = division.piles.of(child)

  <li class="pile" data-child={child.name}>
    <div class="heap">
      for toy in @toys {
        <ToyIcon
          toy={toy}
          class.dimmed={@spotlit is some(other) and other != toy}
          on.pointerenter={@spotlit = toy}
          on.pointerleave={@spotlit = none}
        />
      }
    </div>
    <div class="crate">
      {child.label}
      <span class="sr-only">" got {words.the_toys(@toys, "and")}"</span>
      if game.is_solved {
        <span class="points">
          " {points(division, game.puzzle.answer, child).with_noun("pt", "pts")}"
        </span>
      }
    </div>
  </li>
}

view Speech(index: Int, remark: Remark) {
  live verdict = judge_remark(remark, game.candidates)

  <li
    class="speech"
    class.hinted={hints.points_at(:remark(remark))}
    id={hints.remark_id(index)}
    data-child={remark.speaker.name}
    data-verdict={@verdict.name}
  >
    <Face child={remark.speaker} data-tip={remark.speaker.label}/>
    <p>
      <span class="sr-only">"{remark.speaker.label}: "</span>
      for at, piece in words.say(remark.opinion, game.puzzle.toys.size) key at {
        match piece {
          :words(text) => "{text}"
          :toy(toy) => <span class="named"><ToyIcon toy={toy}/>{toy.name}</span>
        }
      }
    </p>
    <VerdictBadge verdict={@verdict}/>
  </li>
}

view VerdictBadge(verdict: Verdict) {
  if verdict != :open {
    label = if verdict == :agrees { "Your notes agree" } else { "Your notes disagree" }
    <span
      class="verdict"
      class.agrees={verdict == :agrees}
      class.clashes={verdict == :clashes}
      role="img"
      aria-label={label}
      data-tip={label}
    >
      <Icon name={if verdict == :agrees { icons.check } else { icons.x }}/>
    </span>
  }
}
