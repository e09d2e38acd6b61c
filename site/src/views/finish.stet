// What takes the tray's place when the puzzle is solved.
import icons { Icon }
import ../game
import ../rules/fairness { fairest }
import ../rules/words

pub view Finish() {
  live days = fairest(game.puzzle.divisions, game.puzzle.answer).map(at => Text(words.day(at)))

  <div class="finish">
    <h2>"You know them by heart!"</h2>
    <p>
      "Count {game.toys.size} points for a favorite, down to 1 for a least favorite, and the piles came "
      "out most even on "
      <b>{words.series(@days, "and")}</b>"."
    </p>
    if game.id.next() is some(next) {
      <a class="button primary" href={game.link_to(next)}>
        "On to {next.title()}"<Icon name={icons.arrow_right}/>
      </a>
    } else {
      <p>"That was the last puzzle on the shelf."</p>
    }
  </div>
}
