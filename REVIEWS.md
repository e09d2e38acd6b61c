# Reviews

## 2027-01-09, at 4cc7616

One small bug, in the layout. No wrong hint, tick, replay or finish was found, and no panic.

### Bug: on a 340 by 550 phone, a long explanation covers the foot of its clue

- **Input.** Open a blank Fiendish 3 at 340 by 550, on a touch screen, and make these five notes, which are all right. Compare Ada: train > kite, Ada: car > ship and Milo: ship > bear. Place the bear as Ada's 4th, and cross the ship out of her 6th. Tap Ada's bulb, and then Explain.
- **Right answer.** Monday's card and the explanation are both in sight. README.md says that the page "scrolls to show both the hint and its clue, in any window of at least 340 by 550".
- **What it did.** The explanation covers the card's last 26 pixels, so the names under the three piles can't be read. It's about what Ada took, and nothing else in sight but a strip of color says which pile is hers. Scrolling by hand uncovers the names.
- **How often.** Rarely. It was the only one to overlap of the 35 longest found, from 57,600 sets of notes. It fits at 360 by 560 and at 375 by 553.

### For the owner to decide

Each was seen, and none is counted as a bug. README.md names all but the last.

1. **Shift+H drifts to another child, which spoils their column.** In a blank Gentle 1, select a cell of Milo's, and repeat Shift+H, Shift+H, Enter. The fourth hint says that no clue adds to Milo's column, and explaining it selects a cell of Ada's. The fifth and sixth are about Ada, with no such warning, though the player never chose her. Should the selection stay with the child who was asked about?
2. **Clear all loses a puzzle's notes for good after a reload.** It doesn't ask first, and it's between Erase and Hint.
3. **One bad word in the save blanks every puzzle, and the page doesn't say so.** With a toy's name changed in Gentle 2's notes, Gentle 1's were gone too. It takes an edit by hand or a rollback.
4. **Two tabs that save at the same instant can lose a note,** even in different puzzles. That happened in 10 of 20 tries, and in none with the keys 20 ms apart, so one player is unlikely to meet it.

### What was tried

All of it was on the built site in Chromium, except the search for long explanations, which called the rules.

- **All 96 puzzles, played to the finish beside a separate brute-force model** that read the clues from the page. About 3,800 random steps mixed right and wrong marks, comparisons, Undo, Redo, reloads and hints. Every cell, replay, tick and cross agreed after each step. So did the clue, conclusions and written notes of 1,629 hints, 245 of which began "No single clue adds…".
- **Changes under an explained hint:** Undo, Clear all, Back, another bulb, and Clear all in a second tab.
- **Keys:** Caps Lock, a held Shift+H or Enter, and Shift+H in each dialog and on a solved puzzle.
- **Saves:** a star with the hint in one tab and the finish in another, Undo after Clear all, and full storage, of which the page warns.
- **Layout:** 748 hints and explanations in 11 windows from 340 by 550 to 2560 by 1300, each in sight with its clue.
- **The largest input:** each bulb's hint from 57,600 sets of right notes on six and seven toys. All finished, and the longest found took under 0.1 seconds to explain on the page.

No other browser was tried, nor a real phone or a screen reader.
