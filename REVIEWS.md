# Reviews

## 2027-01-09, of acb096e

One small bug, and nothing wrong in the puzzle's rules or the mirror. All of this was done on the built site, in Chromium, with no real phone.

### What was tried

- **The studio:** 4,000 random moves, with bends, Mirror and the shelf checked against a model written for this review. Mirror was carried out 62 times, each undone and redone, and refused 481 times. Also 48 and 49 runs, odd titles, and a shelf of 18,000 signs, where a move takes about 0.1 s.
- **The orders:** up to 350 random keys, taps, drags, marks, hints and nudges on each of the fifteen. After each, a separate check read the tube's lengths and cells, the light, the hint count and a nudge's count of mistakes.
- **Links:** 30 random mirrored signs of 31 to 47 runs. The 20 that the setter settled were solved by nudges alone, and each place and glowing cell that a nudge named was right. The setter took at most 3.5 s, and a nudge about 0.1 s. Also links that were cut short, or made by hand with huge numbers and illegal tubes.
- **Saves:** a kill in the middle of steady work, closing the tab or the browser straight after a move, three tabs opening after a kill, the back/forward cache, and full storage.
- **Doing it twice:** double clicks on Switch it on, Keep bending and a shelved sign, a double tap on Remove, and held keys.

### Bug: Undo goes back past a sign that another tab chose, if its tube is the same

1. In the studio, press Enter, draw down 3, right 2, and press Mirror.
2. Press Start over, and then Undo. Switch it on, pick Green, and press Keep bending. The board has the green sign, and the shelf has the pink one.
3. Open the studio in a second tab, and choose the pink sign.
4. In the first tab, press Undo.

**Right answer:** nothing changes. README.md says of choosing a sign that "Undo doesn't go back past this", and that it doesn't go back past another tab's move.

**What it did:** in both tabs, the pink sign was cut back to down 3, right 2, and that was saved. The shelf has only the green one, and the second tab's Undo is off. The harm is small, since the shelf still has the tube, in the other color.

### For the owner to decide

README.md names the first four, and each was seen.

- **A mirrored sign may be too tangled for a link, well short of 48 runs.** The setter gave up on 10 of the 30 random ones, all of which had black tube. The shortest has 33 runs: start at row 4, column 2, draw `L1 U1 B U1 R1 U1 L1 F R2 D2 L1 B R1 D3 R1 F R1`, where B dips and F rises, and press Mirror. The player learns of it only on switching the sign on.
- **A tab from before the pencil erases every sign's marks, without warning.** With 06d882a open in one tab, one bend on Nine Lives Books removed the Snail's marks and nudge in the other.
- **Drawing in a tab from before the shelf is lost, without warning,** once the newer page has been opened. With 9adaff3, a sign that was taken from 2 runs to 4 had 2 on the next visit.
- **Two tabs that save at the same instant lose a move, even on different signs.** A script had both take a hint at once, 15 times, and only 15 of the 30 runs were kept. A person could hardly do that.
- **On a short phone, a nudge's sentences are out of sight.** On the Paradise Motel at 360 by 640, they begin just below the screen, and the page doesn't scroll to them.
- **A link that's cut short inside its title may still open,** with the right puzzle and part of the title: "Happy birthday" became "Happy b".

## 2027-01-09, of d2c941b

A second look at the same code, where the review above didn't look. One bug, in the layout, and no lost save or false nudge. All of this was done on the built site, in Chromium, with emulated screens and touch, and no real phone.

### What was tried

- **Touch:** all fifteen orders solved at 360 by 640 by taps, and again by unsteady drags, both from A and from Z. Also a second finger, a canceled touch, turning the phone during a drag, and screens that are held sideways.
- **A nudge's reasons:** 894 nudges, from random sets of right runs and marks on the fifteen orders. A check written for this review read back some 3,000 statements of why a turn fails, and those about a line's cells. All were true. It didn't check the dead ends.
- **Other browser settings and hosts:** site data blocked, plain HTTP, the setter's worker missing, switching tabs while storage is full, and the clock set back a year before a reload and a kill.
- **Keys:** with a dialog open, after the focused button is turned off, and with Caps Lock, Ctrl or Alt. Also going back while Remove is asking.
- **The shelf and links:** scrolling and tabbing through 60 signs, with tall rows too, and switching a tangled sign on 12 times in a row. Links to signs that are one cell wide, all black or start with a dip, with markup in the title, or with text added to their end.

### Bug: on a small phone held sideways, the note and the buttons can't be reached

1. Use a touch screen with 640 by 280 for the page, which is about what a 360 by 640 phone has sideways, under the browser's bar.
2. On the street, tap Light your first sign.
3. Swipe up or down, on the board or on the bricks beside it.

**Right answer:** the note is in view, or the player can scroll to it. SPEC.md's puzzle is to fit the tube given the lengths on the note.

**What it did:** the page opened scrolled past its top bar, with the board's canvas filling the whole screen, and no swipe moved it either way. So the note, the messages, every button and the link back to the street were out of reach, and nothing says to turn the phone upright. The studio does the same, and so does 640 by 304. At 667 by 331, all that's left to scroll by is a strip of the top bar, 27 pixels high. At 740 by 280, the note is beside the board, as it should be.

### For the owner to decide

- **On a phone, one tap too many on Nudge can clear the sign that it has just lit.** On Nine Lives Books at 360 by 640, Bend it again appears where Nudge was. A tap there about half a second later emptied the board without asking, and Undo was off. A quicker tap was ignored, and the street keeps the lit sign and its score.
