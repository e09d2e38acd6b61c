// Everyone Took Their Favorite: work out three children's rankings of their toys.
import icons { Icon }
import site
import widgets/tooltips
import ./game
import ./keys
import ./rules/cast { Child }
import ./rules/words
import ./views/child_art { Face }
import ./views/evidence { Evidence }
import ./views/guide { Guide }
import ./views/notebook { Notebook }
import ./views/shelf_dialog { ShelfDialog }
import ./views/toy_art { ToyDrawings }

// The page works in any folder of a site.
const config = site.Config { base: "./" }

view Page() {
  <div class="page" on.keydown={keys.press(event)}>
    <title>"{game.id.title()} · Everyone Took Their Favorite"</title>
    <ToyDrawings/>
    <Masthead/>
    <main key={game.id}>
      <Evidence/>
      <Notebook/>
      <Guide/>
    </main>
    <tooltips.Tooltips/>
  </div>
}

view Masthead() {
  var is_choosing = false
  live toys = words.number(game.puzzle.toys.size)
  live days = words.number(game.puzzle.divisions.size)

  <header class="masthead">
    <div class="siblings">
      for child in Child.all { <Face child={child}/> }
    </div>
    <hgroup>
      <h1>"Everyone Took Their Favorite"</h1>
      <p>
        "On {@days} days, Ada, Milo and Zoe took turns picking from the same {@toys} toys. "
        "Each always took their favorite of what was left. How does each of them rank the toys?"
      </p>
    </hgroup>
    <nav>
      <button aria-label="{game.id.title()}, choose another puzzle" on.click={@is_choosing = true}>
        <Icon name={icons.layout_grid}/>{game.id.title()}
      </button>
    </nav>
    if @is_choosing { <ShelfDialog on.close={@is_choosing = false}/> }
  </header>
}
