# Reviews

## 2027-01-09, second review, at 79e9b5b

One new bug, in how the grid is drawn. No wrong replay or finish was found, and no panic. The code hasn't changed since the review below, so its bug and its four questions are still open.

### Bug: a cell with five or six toys left draws some of them in the cell below

- **Input.** Open a blank Fiendish 2 at 1280 by 800. In Ada's 1st, choose Not under the bear. In her 2nd, choose Not under the bear, car, ship and train.
- **Right answer.** Her 1st shows the car, frog, kite, robot, ship and train, and her 2nd shows just the frog, kite and robot. The grid is where the player reads which toys are left for each rank, and it's what a screen reader is told.
- **What it did.** Her 1st holds only the car, frog, kite and robot. The ship and train hang 16 of their 22 pixels below it, in her 2nd. So they look crossed out of the cell that allows them, and allowed in the cell that they were crossed out of. Clicking them there selects her 1st. Where two such cells meet, their toys are drawn over each other, and from the last row they cover the word Compare.
- **How often.** For any cell that shows five or six toys, so from the first Not in any Tricky or Fiendish puzzle. It was the same at 340, 390, 1280 and 1920 wide. Just following Hint brings it on in 18 of those 48 puzzles, as with Fiendish 2's first hint. The notes themselves are right.
- **A milder case.** At 340, 737 and 1025 wide, a cell's three toys run a few pixels past both its sides, and touch the next child's.

### For the owner to decide

Each was seen, and none is counted as a bug. README.md names the first two.

1. **The remarks give away more than they say.** All 163 that compare two toys are about neighbors, and all 92 about a top or bottom two or three mean exactly its innermost rank. A player who notices can skip much of the deducing.
2. **A rollback loses every puzzle's comparisons, without a word.** One was written in Gentle 1, and a build of de3788c was opened on Gentle 2 and not touched. Back on today's build, Gentle 1 had its cells and no comparison.
3. **On a phone held sideways, a replay plays with its caption and buttons out of sight,** at 667 by 375 and 844 by 390. They're reached by scrolling the dialog.

### What was tried

All of it was on the built site in Chromium.

- **The Replay dialog, beside a separate brute-force model:** 816 replays in all 96 puzzles, from random right and wrong notes. All 2,681 captions and stages agreed, and each of 597 "Work on" buttons led to the right child, and to a cell that bears on the pick if any ranking fitted.
- **The puzzles and the finish,** by the same model. Each puzzle has one answer, each of the 381 remarks is needed, and all the points and most even days are right.
- **Saves:** 24 real kills of the browser, reopened on the same puzzle, on another, in three tabs at once, and with a key or a reload straight away. No note was lost. Nor was one by Back to a cached page, or by a frozen tab. With storage blocked, play goes on and the page warns.
- **Addresses:** the site in a folder, and slugs that are misspelled, repeated or badly encoded, each followed by Back.
- **Input:** keys behind each dialog, Undo across puzzles, double clicks on Explain and Close, and tooltips in the pointer's way.
- **Looks:** Fiendish 2 solved by tapping or clicking in ten windows from 320 by 256 to 1280 by 600 and 768 by 1024, and pictures of crowded grids, dark mode and forced colors.

No other browser was tried, nor a real phone or a screen reader.

## 2027-01-09, at 4cc7616

One small bug, in the layout. No wrong hint, tick, replay or finish was found, and no panic.

### Bug: on a 340 by 550 phone, a long explanation covers the foot of its clue

- **Input.** Open a blank Fiendish 3 at 340 by 550, on a touch screen, and make these five notes, which are all right. Compare Ada: train > kite, Ada: car > ship and Milo: ship > bear. Place the bear as Ada's 4th, and cross the ship out of her 6th. Tap Ada's bulb, and then Explain.
- **Right answer.** Monday's card and the explanation are both in sight. README.md says that the page "scrolls to show both the hint and its clue, in any window of at least 340 by 550".
- **What it did.** The explanation covers the card's last 26 pixels, so the names under the three piles can't be read. It's about what Ada took, and nothing else in sight but a strip of color says which pile is hers. Scrolling by hand uncovers the names.
- **How often.** Rarely. It was the only one to overlap of the 35 longest found, from 57,600 sets of notes. It fits at 360 by 560 and at 375 by 553.

### For the owner to decide

Each was seen, and none is counted as a bug. README.md names all but the last.

1. **Shift+H drifts to another child, which spoils their column.** In a blank Gentle 1, select a cell of Milo's, and repeat Shift+H, Shift+H, Enter. The fourth hint says that no clue adds to Milo's column, and explaining it selects a cell of Ada's. The fifth and sixth are about Ada, with no such warning, though the player never chose her. Should the selection stay with the child who was asked about?
2. **Clear all loses a puzzle's notes for good after a reload.** It doesn't ask first, and it's between Erase and Hint.
3. **One bad word in the save blanks every puzzle, and the page doesn't say so.** With a toy's name changed in Gentle 2's notes, Gentle 1's were gone too. It takes an edit by hand or a rollback.
4. **Two tabs that save at the same instant can lose a note,** even in different puzzles. That happened in 10 of 20 tries, and in none with the keys 20 ms apart, so one player is unlikely to meet it.

### What was tried

All of it was on the built site in Chromium, except the search for long explanations, which called the rules.

- **All 96 puzzles, played to the finish beside a separate brute-force model** that read the clues from the page. About 3,800 random steps mixed right and wrong marks, comparisons, Undo, Redo, reloads and hints. Every cell, replay, tick and cross agreed after each step. So did the clue, conclusions and written notes of 1,629 hints, 245 of which began "No single clue adds…".
- **Changes under an explained hint:** Undo, Clear all, Back, another bulb, and Clear all in a second tab.
- **Keys:** Caps Lock, a held Shift+H or Enter, and Shift+H in each dialog and on a solved puzzle.
- **Saves:** a star with the hint in one tab and the finish in another, Undo after Clear all, and full storage, of which the page warns.
- **Layout:** 748 hints and explanations in 11 windows from 340 by 550 to 2560 by 1300, each in sight with its clue.
- **The largest input:** each bulb's hint from 57,600 sets of right notes on six and seven toys. All finished, and the longest found took under 0.1 seconds to explain on the page.

No other browser was tried, nor a real phone or a screen reader.
