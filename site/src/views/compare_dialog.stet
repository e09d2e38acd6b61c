// Writes comparisons: one toy, and the others that a child likes less.
import widgets/shortcuts { Command }
import ../comparing
import ../game
import ../rules/cast { Child, Toy }
import ./sheet { Sheet }
import ./toy_art { ToyIcon }

pub view CompareDialog(child: Child) {
  var better: Toy? = none
  var others = List<Toy>()
  var listener = shortcuts.Listener()
  live initials = game.toys.map(toy => Command { id: toy, label: toy.label, keys: toy.initial })

  fn choose(toy: Toy) {
    @better = toy
    @others.retain(other => other != toy)
  }

  fn toggle(toy: Toy) {
    if @others.has(toy) { @others.retain(other => other != toy) } else { @others.push(toy) }
  }

  // The first initial chooses the toy that's liked more, and the next ones tick the others.
  fn press(key: KeyEvent) {
    toy = @listener.press(key, @initials) else return
    if key.repeat { return }
    if @better is some(chosen) and chosen != toy {
      toggle(toy)
      Window.focus("worse-{toy.name}")
    } else {
      if @better is none { choose(toy) } else { @better = none }
      Window.focus("better-{toy.name}")
    }
  }

  <Sheet title="Compare toys" on.close={comparing.stop()}>
    <form
      class="comparer"
      data-child={child.name}
      on.keydown={press(event)}
      on.submit={if @better is some(toy) { comparing.write(toy, @others) }}
    >
      <fieldset class="better">
        <legend><b>{child.label}</b>" likes the…"</legend>
        for toy in game.toys {
          <Tile toy={toy}>
            <input
              type="radio"
              name="better"
              id="better-{toy.name}"
              autofocus={toy == game.toys[0]}
              checked={@better == toy}
              on.change={choose(toy)}
            />
          </Tile>
        }
      </fieldset>
      <fieldset class="worse">
        <legend>"more than the… " <small>"One or several"</small></legend>
        for toy in game.toys {
          <Tile toy={toy}>
            <input
              type="checkbox"
              id="worse-{toy.name}"
              disabled={@better == toy}
              checked={@others.has(toy)}
              on.change={toggle(toy)}
            />
          </Tile>
        }
      </fieldset>
      <button class="primary" disabled={@better is none or @others.is_empty()}>
        "Write it down"
      </button>
    </form>
  </Sheet>
}

view Tile(toy: Toy, children: view()) {
  <label>
    <ToyIcon toy={toy}/>
    <span class="sr-only">{toy.label}</span>
    children()
  </label>
}
