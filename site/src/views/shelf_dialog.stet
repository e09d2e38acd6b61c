// Every puzzle, by level, with how far the player has got in it.
import icons { Icon }
import ../game
import ../progress
import ../rules/shelf { Level, PuzzleId }
import ../rules/words
import ./sheet { Sheet }

pub view ShelfDialog(on.close) {
  <Sheet title="Choose a puzzle" on.close={on.close()}>
    for level in Level.all {
      <section aria-label={level.label}>
        <h3>
          "{level.label} "
          <small>
            "{words.number(level.toy_count)} toys, {words.number(level.schemes().size)} days"
          </small>
        </h3>
        <ol>
          for id in level.puzzles() key id.number { <Tile id={id} on.click={on.close()}/> }
        </ol>
      </section>
    }
    <p class="legend">
      "A puzzle turns green when it's solved, and earns a star if you took no hints."
    </p>
  </Sheet>
}

view Tile(id: PuzzleId, on.click) {
  live standing = progress.standing(id)

  <li>
    <a
      href={game.link_to(id)}
      aria-label="{id.title()}, {@standing.label}"
      aria-current={if id == game.id { "page" }}
      data-standing={@standing.name}
      on.click={on.click()}
    >
      "{id.number}"
      if @standing == :starred { <Icon name={icons.star}/> }
    </a>
  </li>
}
