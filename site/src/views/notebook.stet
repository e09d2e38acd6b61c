// Where the player works: the grid, the tray of toys and the tools.
import icons { Icon }
import ../comparing
import ../cursor
import ../game
import ../hints
import ../keys
import ../rules/cast { Child }
import ../rules/notes { Cell }
import ./compare_dialog { CompareDialog }
import ./finish { Finish }
import ./hint_panel { HintPanel }
import ./rankings { RankingGrid }
import ./tray { Tray }

pub view Notebook() {
  <section
    id="notebook"
    class="notebook"
    aria-label="Your notes"
    on.keydown={keys.press_arrow(event)}
  >
    <div class="rankings"><RankingGrid/></div>
    <div class="dock">
      if not game.is_solved and not hints.is_explained { <Tray/> }
      <div role="status"><News/></div>
      <Tools/>
    </div>
    if comparing.child is some(child) { <CompareDialog child={child}/> }
  </section>
}

view News() {
  if game.is_solved {
    <Finish/>
  } else if hints.shown is some(hint) {
    <HintPanel hint={hint}/>
  } else if game.is_filled {
    <p class="problem">
      "Every rank is filled, but not rightly. Look for the clues with a red cross."
    </p>
  } else if Child.all.first_where(child => game.is_impossible(child)) is some(child) {
    <p class="problem">
      "No ranking fits your notes on {child.label}. "
      if game.do_cells_fit(child) {
        "Check the comparisons against each other and the grid."
      } else {
        "Each toy needs a place of its own."
      }
    </p>
  }
}

view Tools() {
  <div class="tools">
    <button
      class="ghost icon"
      aria-label="Undo"
      data-tip="Undo"
      disabled={not game.can_undo}
      on.click={game.undo_change()}
    >
      <Icon name={icons.undo_2}/>
    </button>
    <button
      class="ghost icon"
      aria-label="Redo"
      data-tip="Redo"
      disabled={not game.can_redo}
      on.click={game.redo_change()}
    >
      <Icon name={icons.redo_2}/>
    </button>
    <button
      class="ghost"
      disabled={game.is_solved or game.written.at(cursor.spot) == Cell {}}
      on.click={game.erase(cursor.spot)}
    >
      <Icon name={icons.eraser}/>"Erase"
    </button>
    <button class="ghost" disabled={game.is_blank} on.click={game.start_over()}>"Clear all"</button>
    <button class="ask" disabled={game.is_solved or hints.is_explained} on.click={hints.ask()}>
      <Icon name={icons.lightbulb}/>"Hint"
    </button>
  </div>
}
