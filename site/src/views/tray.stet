// The toys to write in the cell that's selected.
import ../cursor
import ../game
import ../rules/cast { Toy }
import ../rules/words
import ./toy_art { ToyIcon }

pub view Tray() {
  live rank = words.rank_name(cursor.spot.rank, game.toys.size)

  <div class="tray" role="group" aria-labelledby="tray-title" data-child={cursor.spot.child.name}>
    <p id="tray-title"><b>"{cursor.spot.child.label}'s {@rank}"</b>" is the…"</p>
    <ul>
      for toy in game.toys { <Choice toy={toy}/> }
    </ul>
  </div>
}

view Choice(toy: Toy) {
  live cell = game.written.at(cursor.spot)
  live is_used = game.written.has_elsewhere(cursor.spot, toy)
  live verb = if @cell.allows(toy) { "Not" } else { "Or" }

  <li class.used={@is_used} class.crossed={@cell.placed is none and not @cell.allows(toy)}>
    <button
      class="put plain"
      aria-label={toy.label}
      aria-pressed={@cell.placed == toy}
      data-tip={toy.label}
      on.click={game.place(cursor.spot, toy)}
    >
      <ToyIcon toy={toy}/>
    </button>
    <button
      class="pencil plain"
      aria-label="{@verb} the {toy.name}"
      data-tip="{@verb} the {toy.name}"
      disabled={@is_used}
      on.click={game.toggle(cursor.spot, toy)}
    >
      {@verb}
    </button>
  </li>
}
