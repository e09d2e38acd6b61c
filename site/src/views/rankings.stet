// The grid of children against ranks, with each child's comparisons at the foot of their column.
import icons { Icon }
import ../cursor
import ../game
import ../hints
import ../rules/cast { Child, Toy }
import ../rules/notes { Spot }
import ../rules/words
import ./child_art { Face }
import ./comparisons { ComparisonList }
import ./toy_art { ToyIcon }

pub view RankingGrid() {
  <table role="grid" aria-label="Rankings" data-toys={game.toys.size} class.solved={game.is_solved}>
    <thead>
      <tr>
        <th class="rank"><span class="sr-only">"Rank"</span></th>
        for child in Child.all { <ChildHeading child={child}/> }
      </tr>
    </thead>
    <tbody>
      for rank in 0..game.toys.size {
        <tr>
          <th class="rank" scope="row">
            if rank == 0 { <Icon name={icons.heart}/> }
            {words.ordinal(rank)}
          </th>
          for child in Child.all {
            <td data-child={child.name} style.--wave={rank + Int(child)}>
              <GridCell spot={Spot { child, rank }}/>
            </td>
          }
        </tr>
      }
    </tbody>
    <tfoot>
      <tr>
        <th class="rank" scope="row"><span class="sr-only">"Comparisons"</span></th>
        for child in Child.all {
          <td data-child={child.name}><ComparisonList child={child}/></td>
        }
      </tr>
    </tfoot>
  </table>
}

// Without its own label, a screen reader would read the bulb's with every cell of the column.
view ChildHeading(child: Child) {
  <th scope="col" aria-label={child.label} data-child={child.name}>
    <div class="child">
      <Face child={child} mood={if game.is_impossible(child) { :cross } else { :glad }}/>
      {child.label}
      <button
        class="bulb plain"
        aria-label="Hint about {child.label}"
        data-tip="Hint about {child.label}"
        disabled={game.is_solved}
        on.click={hints.ask_about(child)}
      >
        <Icon name={icons.lightbulb}/>
      </button>
    </div>
  </th>
}

view GridCell(spot: Spot) {
  live mark = game.mark(spot)
  live is_selected = spot == cursor.spot

  <button
    id={cursor.element_id(spot)}
    class="cell plain"
    class.hinted={hints.spots.has(spot)}
    class.impossible={game.is_impossible(spot.child)}
    aria-label="{words.spot_name(spot)}: {words.describe(@mark)}"
    aria-pressed={@is_selected}
    tabindex={if @is_selected { 0 } else { -1 }}
    on.click={cursor.select(spot)}
  >
    match @mark {
      :blank => <span class="unknown">"?"</span>
      :placed(toy) => <ToyIcon key={toy} toy={toy} class="placed"/>
      :inferred(toy) => <ToyIcon toy={toy} class="inferred"/>
      :one_of(toys) => <Maybes toys={toys}/>
    }
  </button>
}

view Maybes(toys: [Toy]) {
  live rows = if toys.size > 3 { 2 } else { 1 }

  <span class="maybes" class.two-rows={@rows == 2} style.--columns={toys.size.ceil_div(@rows)}>
    for toy in toys { <ToyIcon toy={toy}/> }
  </span>
}
