# Everyone Took Their Favorite

A logic puzzle in HTML and SVG. Ada, Milo and Zoe have divided the same toys on several days, taking turns in a different order each day. You see the turns, the piles that came of them and a few remarks, and work out how each child ranks every toy. There are 96 puzzles, with four to seven toys.

- Choose a cell of the grid, and then a toy. **Not** crosses a toy out, and **Or** lets another in. In any window at least 340 wide, the toys that are left lie inside their cell, in order, clear of each other and at least 20 pixels wide.
- **Compare**, under a child's column, notes that they like one toy more than one or several others. So does M, for the selected cell's child, followed by the toys' initials and Enter. Choosing a comparison rubs it out.
- Each day's card follows your notes as far as they go, and **Replay** acts that out. The playroom, the turns, the whole caption and every button are in sight together at each step, in any window of at least 340 by 550, or at least 640 by 360. In a smaller one the dialog may scroll.
- **Hint** points at a clue or at a wrong note, and explains itself if you ask. The page scrolls to show both the hint and its clue, in any window of at least 340 by 550, and the hint covers no part of the clue. Where there isn't room for both, the reasons scroll within the hint and say "Scroll for more", while the conclusions and Write it in stay in sight. In a smaller window the hint comes first, and an explanation that doesn't fit scrolls by itself.
- The **light bulb** at the head of a child's column gives a hint about that child. So does Shift+H, for the selected cell's child.
- Notes are saved in the browser, and the address of a puzzle can be shared.

It's written in Stet, whose pages are experimental. It has only been tried in Chromium.

    stet run --watch    # serves it at http://127.0.0.1:8080
    stet test           # runs the tests, some of which need Chromium
    stet prove          # proves the claims
    stet release        # writes the site to site/dist

## The rules that it keeps

These are proved, in site/src/rules.

### Puzzles

| Rule | Where |
|-|-|
| Each child takes their favorite of what remains, and no toy is taken twice. A child's pile has just the toys that they took, in the order of the puzzle's toys. | picking, division |
| In every puzzle, each ranking lists each toy exactly once, the same rankings give every day's piles, each toy is in just one pile a day, and every remark is true. | puzzle, picking, clue |
| The piles can't establish any remark: for each one, there are other rankings that give the same piles and make it false. | puzzle, division |
| No rankings but the answer give the piles that are shown and agree with the remarks. | puzzle, division, deduction |
| There's never a need to guess. When no single clue can cross anything more out, only the answer is left. | puzzle, deduction |
| The points are as the page describes them, and the most even days are all those with the smallest gap between the luckiest child and the unluckiest. | fairness |

### Notes, replays and ticks

A ranking *fits the notes* if it has each toy that's placed and none that's crossed out, and keeps all of that child's comparisons. Crossings-out under a placed toy don't count until it's lifted.

| Rule | Where |
|-|-|
| Placing, crossing out or erasing changes only that cell, except that a toy which is placed again moves. It changes no comparison. No toy is placed twice in one child's column. | notes |
| Writing comparisons adds just those that are named, and takes away just their reverses. Rubbing one out takes away just that one. Neither changes a cell, or another child's comparisons. No toy is compared with itself, and no two are compared twice. | notes, comparison |
| Every ranking that fits the notes is found, and none that doesn't. | notes, comparison, grid |
| A puzzle counts as solved when the answer fits the notes and nothing else does, and at no other time. | puzzle |
| A replay shows a pick only if every ranking that fits that child's notes would make it, and stops only at the first pick where that isn't so. | replay |
| A remark is ticked just when all the speaker's rankings that fit make it true, and crossed just when all make it false. If none fits, it gets neither. | verdict |
| A day is crossed just when its replay gives a toy to the wrong child, and ticked just when it reaches the end without that. Either is right for all the rankings that fit. | verdict |
| In a full grid every clue has a tick or a cross, and there's a cross unless the grid is right. | verdict |

### Hints

A hint comes from the Hint button or from a child's light bulb. It either points at a wrong note, or draws conclusions from one clue and the *right notes*.

| Rule | Where |
|-|-|
| The right notes are the player's, with each wrong cell taken as blank and each wrong comparison left out. | notes |
| Hint always has a hint to give, until the notes leave only the answer. | hint |
| If a note is wrong, Hint points at a wrong one: a cell if any is wrong, and otherwise the first wrong comparison. A bulb does the same with the notes on its child. No right note is called wrong. | hint |
| A bulb's hint is about its child, unless it finds none and falls back on Hint's. It finds none only if the notes on that child are right, and no one clue rules out any more of the toys that the right notes leave in their cells. | hint |
| A hint's conclusions are true of the answer, and follow from the right notes and the one clue that it points at. Each rules out a ranking that still fits the notes. | hint |
| A hint never points at a ticked remark. Nor does it point at a ticked day, so long as some ranking fits each child's notes. | hint_proofs |
| Writing a hint in changes only the column of the child that it concludes about, and no comparison. It crosses out something new, and only what the clue and the right notes rule out. | hint, hint_proofs |
| Rubbing out the wrong note that a hint points at changes no other cell or comparison. A wrong cell is left right. The crossings-out under a wrong toy stay, unless one of them is wrong too. | hint, hint_proofs |
| The reasons that a hint gives about a day are true of all the rankings that fit the right notes and give that day's piles. That covers what a child "must have taken", "over" which toys, and what else was on offer. | choices, details |
| Those reasons and the notes on that child are enough for each conclusion, with no need to look at the piles or at the other children. | details |

### Where the proofs stop

- The four rules under Puzzles that are proved in `puzzle` are checked at run time, whenever one is set. The setter proposes puzzles at random, and throws away any that fails. What's proved is that those checks are enough, and that a puzzle can't be made without them. It isn't proved that any puzzle passes.
- Each claim is about calls that return. None says that a call ends, or that it doesn't panic.
- No claim covers the page itself: its words, its drawing, or what it hands to the rules. So it's only tested that replays, ticks, faint toys and the finish are worked out from the rankings that fit the notes, and a hint's reasons from the right notes alone.

### What's only tested

- The setter finds all 96 puzzles, and they don't change. Each has at most five remarks, and needs every one. Its toys are in alphabetical order, so a pile gives away nothing about the picking.
- Following hints reaches the finish without a panic, in every puzzle from a blank grid, and in generated ones from generated marks and comparisons. A hint has at most three conclusions.
- Without comparisons, the hints are word for word what they were before there were any. That's checked once through each puzzle, half of them from a blank grid and half from random marks.
- Which hint is chosen about a child, and that none is missed that needs a comparison as well as the cells. Both are compared with a slow model, on four-toy puzzles from generated notes. That it's Hint's own where Hint is about that child, and that it points at no ticked day while no ranking fits another child's notes, are tested on puzzles of every size.
- That asking changes no note, when a hint is explained or replaced, and what follows "No single clue adds…".
- That Shift+H stays with its child, all the way to the finish from random notes, right or wrong, for each child at each level.
- That the order of comparisons is alphabetical, that a solved puzzle's can't be changed, and which message is given when no ranking fits.
- The wording of hints. Every sentence on the way through all 96 puzzles is read back and compared with the real picks and ranks. That a hint names no more toys than it has to is tested only by examples.
- That a hint's sentences, once they're in words, are still enough for its conclusions, and that each added one is needed. They're read back in all 96 puzzles from a blank grid, and from generated right notes, with and without comparisons. So are those of the hints about each child, from blank grids and from generated notes, right or wrong. That the search for the added ones ends is tested there too. That they're the briefest is tested only by examples.
- The wording of remarks and replays, the names of ranks and days, the turn order of each scheme, and the cell that a stopped replay leads to.
- That the page shows all of each puzzle's turns, piles and remarks, for all 96, and all of each hint, for one puzzle of each level.
- That the selected cell is scrolled into sight, and so are a hint, its clue, its explanation and a comparison that's written, tabbed to or explained, in a few puzzles and sizes of window.
- That the longest explanations that are known cover none of their clues, and that their reasons can be read to the end, in five sizes of window.
- That a cell's toys lie inside it, for every number of toys at every level, in 14 widths of window. That's once they're at rest, since a toy drops in when it's placed, and hops at the finish.
- That all of a replay is in sight, at each step towards each kind of ending, on one day of one seven-toy puzzle in eight sizes of window.
- That the bulbs fit their columns and add no height, in five sizes of window.
- That progress outlasts a browser that's killed. The test only undoes the saves that such a browser would lose, and a real kill was tried by hand.
- The rest of what the page draws, and its saving, undo and keys. Most of those tests play a four-toy puzzle.

## Comparisons

A *comparison* is a note such as "Ada likes the kite more than the robot".

- One writing names a toy and any others that the child likes less, and makes a comparison for each. A toy can't be compared with itself. One that's already there stays as it is, and its reverse is replaced.
- Only those that were written are listed, under the child's column, and any one can be rubbed out alone. They never change a cell's marks, and a cell's marks never change them.
- They count in replays, ticks, crosses, faint toys, hints and the finish. A solved puzzle's can only be changed by Undo or Clear all.
- Wrong ones are accepted. If a child's cells fit a ranking, but none fits with their comparisons, the page says to check the comparisons.
- A hint points at wrong cells first. Then come Ada's, Milo's and Zoe's wrong comparisons, in alphabetical order of the toy liked more, and then of the other.
- With right notes, a hint takes them as known, and each of its conclusions rules out a ranking that still fits. It writes only in cells.
- A writing or a rubbing out is one step for Undo. They're saved with their puzzle, and one is enough to make it "started".

## Hints about one child

- If a note on that child is wrong, the hint points at it: cells first, from the top, and then comparisons.
- Otherwise it points at a clue that rules out something new in that child's column, and chooses among those as Hint does. So where Hint would be about that child, the two are the same.
- Wrong notes on the other children are set aside, and aren't mentioned. It takes a wrong cell as blank and a wrong comparison as unwritten, and still uses their right notes. So it never builds on a wrong note.
- If there's no such clue, it says "No single clue adds to Milo's column just now.", and below that gives what Hint would give.
- Explain, Hint, H or asking about the same child again explains it. Asking about another child replaces it with one that isn't explained yet.
- Explaining a hint marks the cells that it's about, and selects the first. But one that begins "No single clue adds…" leaves the selected cell where it was, as it's explained, written in or rubbed out. So asking by Shift+H, and following what it gives, never moves the selection to another child.
- A hint counts as asked about the child whose bulb was chosen, even if it then tells of another. One that came from Hint counts as asked about the child that it tells of, so that child's bulb explains it.
- Asking changes no note, and costs the puzzle's star as Hint does. Writing a hint in changes only the column of the child that it concludes about. On a solved puzzle the bulbs and Shift+H do nothing.

## Where the brief left it open

- A pick is settled if the notes leave no doubt about it, even when its rank is still open. If the bear has gone, "bear or car" in both of Milo's top two cells settles that he takes the car.
- A replay uses only the notes, and never the piles. It follows wrong notes too, and marks each pick that strays. It stops at a child whose notes fit no ranking.
- A hint about a day has a sentence for each of the child's choices, and doesn't argue why a pick was forced. Where those and the notes aren't enough, it adds the fewest words that are, in sentences of two kinds. One is "The bear or train was also on offer." The other, for when that depends on what was taken, is "At some point, Zoe must have taken the robot over the plane, or the robot over the ship."
- A remark compares two toys, names a toy's rank, or puts it in a top or bottom two or three.

## Settled choices and limits

- **A remark is judged as a whole,** so it may repeat part of what the piles show. "The kite is my least favorite" is said though the piles already put the kite below some toys.
- **Each remark settles two neighbors in a ranking.** So two toys that are compared are always neighbors, "in my top two" always means exactly 2nd, and a child's remarks are listed from the top of their ranking down. No puzzle needs this, but a player who notices it has a short cut.
- **A day's cross goes by its replay,** and the deducing is left to the player. In Gentle 1, the kite as Zoe's favorite can't give Monday's piles, but Monday stays unmarked until Milo's pick is settled.
- **Hints don't teach comparisons.** They write only in cells, and "Put that with your notes" doesn't say which comparison was used.
- **The page tells of one child at a time** whose notes fit no ranking, and that's the first, whether the cells or the comparisons are to blame.
- **"Scroll for more" needs a recent Chromium,** which can tell the styles that the reasons are cut off. Other browsers are given a shadow at the reasons' foot. While the reasons have the focus, the up and down arrows scroll them.
- **In a narrow column the child's face shrinks,** to make room for the bulb.
- **A long list of comparisons scrolls with the grid.** So where there are any, Explain also scrolls to the cell that it's about, before it scrolls to the clue. On a phone the clue wins.
- **An earlier release would drop the comparisons** from a save, and keep the rest.
- **Clear all doesn't ask first,** since Undo is beside it. Undo can't take it back after a reload, or a change in another puzzle or tab.
- **An unreadable save starts the page afresh.** All 96 puzzles are saved as one value, and the old text is kept aside where no player sees it. Only an edit by hand, or a rollback from a later format, can cause that.

## The code

site/src/rules has the rules, with no vars or views. The longer lemmas are in deduction_proofs and hint_proofs. The state is in site/src (game, cursor, comparing, hints, keys and progress), and the views are in site/src/views, each beside its styles and tests.

It uses Stet's look, dialog, tooltips, shortcuts, icons and undo. It leaves three parts that might seem to fit. extra/data_table is for records to sort and filter, and this grid is a fixed board of buttons. extra/sortable keeps a complete order, and a player's notes have gaps and alternatives. The combobox's MultiSelect is for finding options by typing, and the Compare dialog has at most seven, which are all shown as pictures.
