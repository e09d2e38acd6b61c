// Everyone Took Their Favorite: work out three children's rankings of their toys.
import widgets/tooltips
import ./game
import ./rules/cast { Child }
import ./rules/words
import ./views/child_art { Face }
import ./views/evidence { Evidence }
import ./views/notebook { Notebook }
import ./views/toy_art { ToyDrawings }

view Page() {
  <div class="page">
    <ToyDrawings/>
    <Masthead/>
    <main>
      <Evidence/>
      <Notebook/>
    </main>
    <tooltips.Tooltips/>
  </div>
}

view Masthead() {
  live toys = words.number(game.puzzle.toys.size)
  live days = words.number(game.puzzle.divisions.size)

  <header class="masthead">
    <div class="siblings">
      for child in Child.all { <Face child={child}/> }
    </div>
    <hgroup>
      <h1>"Everyone Took Their Favorite"</h1>
      <p>
        "On {@days} days, Ada, Milo and Zoe took turns picking from the same {@toys} toys. "
        "Each always took their favorite of what was left. How does each of them rank the toys?"
      </p>
    </hgroup>
  </header>
}
