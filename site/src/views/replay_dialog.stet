// Plays one day's division, pick by pick, as far as the notes determine it.
import icons { Icon }
import ../cursor
import ../game
import ../rules/cast { Child }
import ../rules/division { Division }
import ../rules/narration { tell_ending, tell_pick }
import ../rules/notes { Spot }
import ../rules/replay { possible_picks, rank_in_doubt, replay }
import ./sheet { Sheet }
import ./stage { Stage }
import ./turns { Turns }

const time_per_pick = 1200ms

pub view ReplayDialog(day: Str, division: Division, on.close) {
  var step = 0
  var is_playing = true

  // Another tab may change the notes, and leave fewer picks than have been shown.
  live settled = replay(game.candidates, division.turns)
  live picks = @settled.first_items(@step).list()
  live is_over = @picks.size == @settled.size
  live stuck = if @is_over { division.turns.get(@picks.size) } else { none }
  live choices = if @stuck is some(child) {
    possible_picks(game.candidates.of(child), @picks)
  } else {
    []
  }

  task play_on {
    run while @is_playing and not @is_over

    loop {
      await sleep(time_per_pick)
      @step += 1
    }
  }

  fn go_to(count: Int, keeps_playing: Bool) { (@step, @is_playing) = (count, keeps_playing) }

  fn go_to_notes(child: Child) {
    cursor.focus(Spot { child, rank: rank_in_doubt(game.possible.of(child), @picks) else 0 })
    on.close()
  }

  <Sheet title="{day}, by your notes" is_fitted={true} on.close={on.close()}>
    <div class="player">
      <Stage toys={game.toys} division={division} picks={@picks} stuck={@stuck} choices={@choices}/>
      <Turns division={division} picks={@picks} is_stopped={@is_over}/>
      <div class="caption" role="status">
        <p class="pick">{tell_pick(division, day, @picks)}</p>
        if @is_over {
          <p class="ending">{tell_ending(division, day, @picks, game.candidates)}</p>
        }
      </div>
      <div class="controls">
        <button
          class="icon"
          aria-label="Previous pick"
          disabled={@picks.is_empty()}
          on.click={go_to(@picks.size - 1, false)}
        >
          <Icon name={icons.step_back}/>
        </button>
        <button
          class="play"
          disabled={@settled.is_empty()}
          on.click={if @is_over { go_to(0, true) } else { go_to(@step, not @is_playing) }}
        >
          if @is_over {
            <Icon name={icons.rotate_ccw}/>"Again"
          } else if @is_playing {
            <Icon name={icons.pause}/>"Pause"
          } else {
            <Icon name={icons.play}/>"Play"
          }
        </button>
        <button
          class="icon"
          aria-label="Next pick"
          disabled={@is_over}
          on.click={go_to(@picks.size + 1, false)}
        >
          <Icon name={icons.step_forward}/>
        </button>
        if @stuck is some(child) {
          <button class="primary" on.click={go_to_notes(child)}>"Work on {child.label}"</button>
        }
      </div>
    </div>
  </Sheet>
}
