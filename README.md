# Everyone Took Their Favorite

This is a logic puzzle in HTML and SVG. Ada, Milo and Zoe have divided the same toys on several days, taking turns in a different order each day. Each child always takes their favorite of what remains. You see the turns, the piles that came of them and a few remarks, and you work out how each child ranks every toy. There are 96 puzzles, with four to seven toys.

## Start it and play

The page is written in Stet, whose pages are experimental, and it has only been tried in Chromium.

    stet run --watch    # serves it at http://127.0.0.1:8080
    stet test           # runs the tests, some of which need Chromium
    stet prove          # proves the claims
    stet release        # writes the site to site/dist

On a first visit it opens Gentle 1. Try this there:

1. Ada went first on Tuesday, and her pile is just the plane. Choose her 1st cell, and then the plane. Tuesday's card now shows her taking it.
2. She says "The bear is my least favorite." Choose her 4th cell, and then the bear. That remark gets a tick.
3. She also likes the kite more than the robot. Choose **Compare** under her column, the kite, the robot, and **Write it down**. Only one ranking is left for her, so the kite and the robot appear faintly in her 2nd and 3rd.
4. Choose the light bulb beside Zoe's name. It says "Look at what Zoe said." Choose **Explain** and then **Write it in**, and the kite goes in her 4th.
5. Choose **Replay** on Tuesday's card. Ada takes the plane, and the replay stops, since your notes don't say what Milo takes.

When you're less sure of a cell, **Not** crosses a toy out of it, and **Or** lets another in. The guide at the foot of the page lists the keys.

## The rules, and what is proved

A rule that is *proved* holds for every input to the code in site/src/rules, so long as the call returns. No proof says that a call ends or never panics, and none covers the page itself. So its words, its drawing, its keys and what it hands to the rules are *only tested*, mostly on a four-toy puzzle.

### Puzzles

These rules are proved:

- Each child takes their favorite of what remains, and no toy is taken twice. A pile has just the toys that its child took, in the order of the puzzle's toys.
- The points at the finish are as the page describes them. The most even days are all those with the smallest gap between the luckiest child and the unluckiest.

These are checked each time that a puzzle is set. It's proved that the checks are enough and that no puzzle can skip them, but not that any puzzle passes.

- Each ranking lists each toy once, the same rankings give every day's piles, each toy is in one pile a day, and every remark is true.
- The piles alone can't establish any remark.
- There is just one answer, and taking one clue at a time reaches it without a guess.

These are only tested:

- All 96 puzzles can be set, never change, and are shown in full. Each day's turns go as its title says. The toys are in alphabetical order, so a pile gives away nothing about the picking.
- A puzzle has at most five remarks, and needs each one. A remark compares two toys, names a toy's rank, or puts it in a top or bottom two or three.

### Notes

Your notes are the marks in the cells, and *comparisons* such as "Ada likes the kite more than the robot". A ranking *fits* them if it has each toy that's placed and none that's crossed out, and keeps that child's comparisons. Crossings-out under a placed toy don't count until it's lifted.

These rules are proved:

- Placing, crossing out or erasing changes only that cell, except that a toy which is placed again moves. So no toy is placed twice in a column.
- Writing comparisons adds those that are named and takes away their reverses, and rubbing one out takes away that one. Neither changes any other note. No toy is compared with itself, and no two are compared twice.
- The rankings that fit are all found, and no others.
- A puzzle is solved just when the answer fits and nothing else does.

These are only tested:

- Replays, ticks, faint toys and the finish all go by the rankings that fit.
- The comparisons that you wrote are listed alphabetically under their child, and choosing one rubs it out. Each writing or rubbing out is one step for Undo, and one comparison is enough to make a puzzle "started".
- Wrong notes are accepted. If no ranking fits a child, their column is striped. The page tells of the first such child, and blames the comparisons if the cells alone fit a ranking.
- A solved puzzle's notes can only be changed by Undo, Redo or Clear all.

### Replays and ticks

A replay goes by your notes, even wrong ones, and never by the piles. A pick can be settled while its rank is open. If the bear has gone, "bear or car" in both of Milo's top two cells settles that he takes the car.

These rules are proved:

- A replay shows a pick only if some ranking fits that child and all that fit would make it. It stops at the first pick where that isn't so.
- A day is crossed just when its replay gives a toy to the wrong child, and ticked just when it reaches the end without that. Either is right for all the rankings that fit.
- A remark is ticked just when all the speaker's rankings that fit make it true, and crossed just when all make it false. If none fits, it gets neither.
- In a full grid every clue has a tick or a cross, and there's a cross unless the grid is right.

It's only tested that a replay marks each pick that strays, and that one which stops leads you to the cell in doubt.

### Hints

**Hint** or H gives a hint about anyone. A child's light bulb gives one about that child, and so does Shift+H for the selected cell's child. A hint either points at a wrong note, or draws conclusions from one clue and the *right notes*. Those are yours, with each wrong cell taken as blank and each wrong comparison left out.

These rules are proved:

- Hint always has something to give, until the notes leave only the answer.
- If a note is wrong, Hint points at a wrong one, and a bulb does so among its child's notes. Cells come first. Comparisons go by child, and then alphabetically. No right note is called wrong.
- Rubbing that note out changes no other cell or comparison. A wrong cell is left right, and the crossings-out under a wrong toy stay unless one of them is wrong too.
- Conclusions are true of the answer, and follow from the clue and the right notes. Each rules out a ranking that still fits.
- Writing them in changes only the cells of the child that they're about. It crosses out something new, and only what the clue and the right notes rule out.
- A bulb looks for a hint about its child alone. It finds none only if their notes are right, and no one clue rules out any more of the toys that the right notes leave in their cells.
- A hint never points at a ticked remark. Nor does it point at a ticked day, so long as some ranking fits each child.
- The reasons about a day are true of all the rankings that fit the notes and give that day's piles. With the notes on that child, they are enough for each conclusion. Which notes they're given, and their wording, are only tested.

These are only tested:

- Following hints reaches the finish, in every puzzle from a blank grid and in some from random notes.
- A hint takes the first wrong cell from the top, or else the clue that comes nearest to settling a cell, and has at most three conclusions. A bulb's choice is compared with a slow model on four-toy puzzles, which also checks that it misses no hint that needs a comparison. Where Hint is about a child, their bulb gives the same.
- A bulb doesn't mention another child's wrong notes, or point at a ticked day because of them. If it finds no hint, it says "No single clue adds to Milo's column just now.", and then gives what Hint would.
- Explain, Hint, H or asking about the same child again explains a hint, and asking about another child replaces it. A hint counts as asked about the child whose bulb was chosen, or else about the child that it tells of.
- Explaining marks the hint's cells and selects the first. But a hint that begins "No single clue adds…" never moves the selection, so Shift+H stays with its child.
- The reasons are given only the right notes. Those about a day have a sentence for each of the child's choices, and don't argue why it was forced. Where that isn't enough they add the fewest words that are, such as "The bear or train was also on offer." or "At some point, Zoe must have taken the robot over the plane, or the robot over the ship." The tests read these sentences back in all 96 puzzles, to see that they're true, enough and needed, but check brevity only by examples.
- Asking changes no note, but costs the puzzle its star unless it has been solved before. A solved grid gives no hints, and a hint goes when the notes change.

### Saving and the window

All of these are only tested, the layout in a sample of puzzles and windows:

- Notes and stars are saved in the browser, are shared by its tabs, and outlast its being killed. The test imitates a kill, and a real one was tried by hand. Each puzzle has an address that can be shared.
- In a window at least 340 wide, a cell's toys come to rest inside it, in order, clear of each other and at least 20 pixels wide. The bulbs fit their columns, where a child's face may shrink to make room.
- The selected cell is scrolled into sight, and so is a comparison that's written, tabbed to or explained.
- In a window of at least 340 by 550, or at least 640 by 360, all of a replay is in sight at each step. In a smaller one it may scroll.
- In a window of at least 340 by 550, the page scrolls to show a hint and its clue, and the hint covers none of the clue. Reasons that don't fit say "Scroll for more", and the arrows scroll them when they have the focus, while the conclusions and Write it in stay in sight. In a smaller window the hint comes first, and its explanation scrolls.
- Where there are comparisons, Explain scrolls to its cell before its clue. On a phone the clue wins.

## Limits

- Two tabs that save at the same instant can lose a note, even in different puzzles.
- Clear all doesn't ask first. Undo can't take it back after a reload, or after a change in another puzzle or tab.
- All 96 puzzles are saved as one value, so a save that can't be read starts them all afresh, with the old text kept where no player sees it. Only an edit by hand or a rollback can cause that. A release from before there were comparisons would drop those, and keep the rest.
- A remark is judged as a whole, so it may repeat part of what the piles show.
- Each remark settles two neighbors in a ranking, and a child's remarks are listed from the top down. So "in my top two" always means 2nd, which is a short cut for a player who notices.
- A day gets no cross until its replay strays, even if the notes already can't give its piles.
- Hints don't teach comparisons, and don't say which one they used.
- On a touch screen 340 wide, a tall hint can raise the tray over the foot of a cell that the arrow keys reach.
- "Scroll for more" needs a recent Chromium. Other browsers show a shadow at the reasons' foot.

## The code

site/src/rules has the rules and their claims, with no vars or views. Start at `next_hint` in hint.stet to see how a hint is chosen. The page's state is in site/src, and its views are in site/src/views, each beside its styles and tests. The tests share their helpers in playing.tests, screens.tests and rules/helpers.tests.

The page uses Stet's look, dialog, tooltips, shortcuts, icons and undo. It leaves three parts that might seem to fit. extra/data_table is for records to sort and filter, and this grid is a fixed board of buttons. extra/sortable keeps a complete order, and notes have gaps and alternatives. The combobox's MultiSelect finds options by typing, and the Compare dialog shows its seven or fewer as pictures.
