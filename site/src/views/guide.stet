// How to play. It stays on the page, under the evidence, to be glanced at along the way.
import icons { Icon }
import widgets/shortcuts
import ../keys

pub view Guide() {
  <section class="guide" aria-label="How to play">
    <div>
      <h2><Icon name={icons.search}/>"Read the piles"</h2>
      <p>
        "Each card has the order of turns, and the piles that came of it. A pile doesn't say which "
        "toy was picked first. Tastes never change, so start with whoever had the first pick."
      </p>
    </div>
    <div>
      <h2><Icon name={icons.pencil}/>"Fill the grid"</h2>
      <p>
        "Choose a cell, and then a toy. Use " <b>"Not"</b> " to cross a toy out, and " <b>"Or"</b>
        " to let another in. A tick on a clue means that your notes agree with it, and a cross that "
        "your notes disagree. There's just one answer, and you never need to guess."
      </p>
    </div>
    <div>
      <h2><Icon name={icons.scale}/>"Compare toys"</h2>
      <p>
        "Use "
        <b>"Compare"</b>
        ", under a child's column, to note that they like one toy more than "
        "one or several others. The toy that's liked more is drawn first, and larger. Choose a "
        "comparison to rub it out."
      </p>
    </div>
    <div>
      <h2><Icon name={icons.play}/>"Replay a day"</h2>
      <p>
        "The boxes under the faces follow your notes, and stop at the first pick that you haven't "
        "settled. A red slash means that the toy really went to someone else."
      </p>
    </div>
    <div>
      <h2><Icon name={icons.lightbulb}/>"Ask for a hint"</h2>
      <p>
        <b>"Hint"</b>
        " says where to look next. For a hint about one child, choose the light bulb at the head of "
        "their column. Either costs the puzzle its star."
      </p>
    </div>
    <details>
      <summary>"Keyboard"</summary>
      <p>"In the grid, the arrow keys move from cell to cell. Each toy's key is its initial."</p>
      <p>
        "To compare toys, press M, then the key of the toy that's liked more, then those of the others, "
        "and then Enter. A second press takes a toy back. To rub a comparison out, go to it with Tab "
        "and press Enter."
      </p>
      <p>"Shift+H asks for a hint about the selected cell's child. A second press explains it."</p>
      <shortcuts.Sheet commands={keys.examples}/>
    </details>
  </section>
}
