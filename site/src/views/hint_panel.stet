// Shows a hint: first a nudge, and then the reasoning.
import icons { Icon }
import ../cursor
import ../game
import ../hints
import ../rules/best_clue { Step }
import ../rules/hint { Hint }
import ../rules/hint_words

pub view HintPanel(hint: Hint) {
  fn follow() {
    hints.follow()
    cursor.focus(cursor.spot)
  }

  <div class="runway"></div>
  <div id="hint" class="hint">
    if hints.stuck_on is some(child) {
      <p class="stuck">{hint_words.no_clue_for(child)}</p>
    }
    <header>
      <Icon name={icons.lightbulb}/>
      <p>{hint_words.heading(hint, game.puzzle, hints.is_explained)}</p>
      if hints.is_explained {
        <button class="ghost icon small" aria-label="Dismiss the hint" on.click={hints.dismiss()}>
          <Icon name={icons.x}/>
        </button>
      } else {
        <button class="primary small" on.click={hints.explain()}>"Explain"</button>
      }
    </header>
    if hints.is_explained {
      if hint is :step(step) { <Reasoning step={step}/> }
      <button class="primary small follow" autofocus on.click={follow()}>
        if hint is :step(_) { "Write it in" } else { "Rub it out" }
      </button>
    }
  </div>
}

view Reasoning(step: Step) {
  live reasons = hint_words.reasons(step, game.toys)
  live conclusions =
    step.findings.map(finding => hint_words.conclusion(finding, step.child, game.toys.size))

  <div class="reasoning">
    // If this has the focus, the arrows scroll it, and don't choose a cell.
    <div
      class="scroller"
      on.keydown.up={event.stop_propagation()}
      on.keydown.down={event.stop_propagation()}
    >
      <p class="reasons">{@reasons.join(" ")}</p>
      <div class="end" aria-hidden="true">
        <span class="more">"Scroll for more"<Icon name={icons.chevron_down}/></span>
      </div>
    </div>
    <p class="conclusions">
      if not game.is_blank { "{hint_words.lead_in}" }
      <b>{@conclusions.join(" ")}</b>
    </p>
  </div>
}
