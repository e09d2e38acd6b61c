# Everyone Took Their Favorite

A logic puzzle in HTML and SVG. Ada, Milo and Zoe have divided the same toys on several days, taking turns in a different order each day. You see the turns, the piles that came of them and a few remarks, and work out how each child ranks every toy. There are 96 puzzles, with four to seven toys.

- Choose a cell of the grid, and then a toy. **Not** crosses a toy out, and **Or** lets another in.
- Each day's card follows your notes as far as they go, and **Replay** acts that out.
- **Hint** points at a clue or at a wrong note, and explains itself if you ask.
- Notes are saved in the browser, and the address of a puzzle can be shared.

It's written in Stet, whose pages are experimental. It has only been tried in Chromium.

    stet run --watch    # serves it at http://127.0.0.1:8080
    stet test           # runs the tests, two of which need Chromium
    stet prove          # proves the claims
    stet release        # writes the site to site/dist

## The rules that it keeps

These are proved, in site/src/rules.

| Rule | Where |
|-|-|
| Each child takes their favorite of what remains, no toy is taken twice, and a child's pile has just the toys that they took. | picking, division |
| In every puzzle, each ranking lists each toy exactly once, the same rankings give every day's piles, and every remark is true. | puzzle |
| The piles can't establish any remark: for each one, there are other rankings that give the same piles and make it false. | puzzle |
| No rankings but the answer agree with all the piles and remarks. | puzzle, deduction |
| A replay shows a pick only if every ranking that fits that child's notes would make it, and stops only at the first pick where that isn't so. | grid, replay |
| A tick or a cross on a clue is right for all the rankings that fit the notes. | verdict |
| What a hint concludes is true of the answer, and a note that it calls wrong is wrong. | hint |
| No toy is placed twice in one child's column. | notes |

The three rules about puzzles are checked each time that one is set. The setter proposes puzzles at random, and throws away any that fails. What's proved is that those checks are enough, and that a puzzle can't be made without them.

These are only tested:

- The setter finds all 96 puzzles, and they don't change. Each has at most five remarks, and needs every one.
- Hints alone solve every puzzle, one clue at a time, so there's never a need to guess.
- What it means for rankings to agree with a day's piles. The claims take that from the code, so it's compared with a plain model, on every set of rankings in the four-toy puzzles.
- Turning the marks in the grid into the toys that each rank allows, which the proofs about replays, ticks and hints start from.
- That a tick or a cross appears when it should, and that a puzzle counts as solved.
- The turn order of each scheme, the meaning and wording of remarks, the wording of hints and replays, and the points at the end.
- All that the page draws, and its saving, undo and keys.

## Where the brief left it open

- A pick is settled if the notes leave no doubt about it, even when its rank is still open. If the bear has gone, "bear or car" in both of Milo's top two cells settles that he takes the car.
- A replay uses only the notes, and never the piles. It follows wrong notes too, and marks each pick that strays. It stops at a child whose notes fit no ranking.
- A remark compares two toys, names a toy's rank, or puts it in a top or bottom two or three. It's judged as a whole, so "The kite is my least favorite" may be said though the piles already put the kite below some toys.
- Each remark is there to settle the order of two toys that are neighbors in a ranking. A player who knows that can read more into a remark than it says, but no puzzle needs it.

## The code

site/src/rules has the rules, with no vars or views. The state is in site/src (game, cursor, hints, keys and progress), and the views are in site/src/views, each beside its styles and tests.

It uses Stet's look, dialog, tooltips, shortcuts, icons and undo. It leaves two parts that might seem to fit. extra/data_table is for records to sort and filter, and this grid is a fixed board of buttons. extra/sortable keeps a complete order, and a player's notes have gaps and alternatives.
