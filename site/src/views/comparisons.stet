// A child's comparisons, which go under their column.
import icons { Icon }
import ../comparing
import ../cursor
import ../game
import ../hints
import ../rules/cast { Child }
import ../rules/comparison { Comparison }
import ../rules/words
import ./toy_art { ToyIcon }

pub view ComparisonList(child: Child) {
  live listed = game.written.comparisons.of(child).listed()

  <button
    id="compare-{child.name}"
    class="compare plain"
    aria-label="Compare toys for {child.label}"
    disabled={game.is_solved}
    on.click={comparing.start(child)}
    on.keyup={show_after_tab(event, "compare-{child.name}")}
  >
    <Icon name={icons.plus}/>"Compare"
  </button>

  // The list takes the focus from a comparison that's rubbed out.
  <ul class="comparisons" aria-label="Comparisons for {child.label}" tabindex="-1">
    for it in @listed key it.sort_key() { <Chip child={child} it={it}/> }
  </ul>
}

view Chip(child: Child, it: Comparison) {
  <li
    id={comparing.element_id(child, it)}
    class="comparison"
    class.hinted={hints.highlights(child, it)}
  >
    <span class="sr-only">{words.liking(child, it)}</span>
    <button
      class="plain"
      aria-label="Rub out “{words.liking(child, it)}”"
      disabled={game.is_solved}
      on.click={game.rub_out(child, it)}
      on.keyup={show_after_tab(event, comparing.element_id(child, it))}
    >
      <ToyIcon toy={it.better} class="better"/>
      <Icon name={icons.chevron_right}/>
      <ToyIcon toy={it.worse} class="worse"/>
      if not game.is_solved { <span class="rub"><Icon name={icons.x}/></span> }
    </button>
  </li>
}

// To scroll on every focus would move a button out from under the pointer that's pressing it.
fn show_after_tab(key: KeyEvent, id: Str) {
  if key.key == "Tab" { cursor.bring_into_sight(id) }
}
