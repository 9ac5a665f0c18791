# Reviews

The owner has settled the questions below. The first review's 2 and 5, and the second's 1, 2 and 5, have been fixed. The page stays as it is for the rest.

## 2027-01-09, at ff4f28b: no bug found

Moves and streets are written as in the tickets. G and B set down the bottles, g collects the gold top, a number takes that exit and 0 goes back. A2-C1 is a street from A's road 2 to C's road 1.

### What was tried

All of it was in the built page, in Chromium.

- **236 random rounds in all six districts,** with blank, true, relettered and wrong maps, mixing drives, merges, rubbing out, Undo, Clear and reloads. A separate model agreed with every notebook, 540 fetches and 53 maps that were handed in. In 354 checks, no wrong map was called proved and no true map was told that it can't be right. Every test drive ended in a verdict.
- **Doing things twice:** double and triple clicks, a double tap and a held Enter on Fetch, and double clicks on Clear and Give up.
- **Keys and screens:** Caps Lock, Shift+G behind each dialog, and touch at 390 pixels wide.
- **Saved work:** a frozen tab, two tabs fetching in turn, saves that were cut short or didn't fit, bad links, and Clear, then a fetch, then Undo.

### For the owner to decide

README.md allows each of these, but a player could be hurt by it. The worst is first.

1. **A fetch can spend many streets without asking.** In The Pea-Souper 1, draw the true map with M2-N2 M3-N3 in place of M2-N3 M3-N2, and make G 2 1 2 2 2 1 1 2 1 2 1 1 1 1 2 1 2 2 1 2 2 1 1 1 1 2 2 2 1 1. The page shows no warning, and the gold top is one street away. Fetch finds the map wrong on the way, retraces the whole trail and takes 40 streets, which all count. Should it stop and ask before it retraces?
2. **A true map that's called proved can mislead a fetch.** In Buttercup Close 9, draw A1-B1 A2-C1 A3-C3 B2-D2 B3-D1 C2-D3, and make G 0 2 2. The check says "Proved". Fetch guesses the wrong start and takes 5 streets, where retracing takes 3 and exit 2 takes 1. How to play only warns of a map that "turns out to be wrong". Should it try the map's other starts first?
3. **A fetch follows a map that has been refused.** In Buttercup Close 5, draw A1-B1 A2-C1 A3-D1 B2-D3 B3-C2 C3-D2, make G 1 1 and hand it in. With "The fog stays" showing, Fetch goes by that map and takes 4 streets, where retracing takes 2.
4. **Leaving a town before its fog lifts wipes the count.** Open `?district=churn&town=5`, drive, start a new round, and open the link again. A true map then earns a best of "0 streets · Not proved". Should a town that was driven in be a practice round too?
5. **A careless opening can cost a round its proof.** In The Pea-Souper 1 with the true map, make G 1 0 g, drive 40 streets with both bottles on the cart, and then set both down. The check said "Too tangled to tell" after 100 more streets, and after 1,000. The page doesn't say why.
6. **A win in a tab with the page from before Check my map takes "Proved" off the other bests,** with no notice. "3 streets · Proved" became "3 streets · Not proved".
7. **A very long retrace freezes the page,** if Auto-pencil is on and the sheet is blank. It took 0.4 s for 1,000 streets, 2 s for 3,000 and 17 s for 10,000. A real round is unlikely to be that long.

### What's called proved

Three slips were planted in a scratch copy, and all 165 claims were still proved. The committed code has none of them.

- A fetch stops short, depending on the real town's size.
- A test drive that rules out the rival ends with no verdict.
- `Game.check` hands the check an empty notebook.

## 2027-01-09, at b3c97ed: no bug found

This second review looked where the first didn't. Moves are written as above.

### What was tried

All of it was in the built page, in Chromium.

- **Drawing with a mouse and a finger:** 6,800 random steps in 59 rounds, with 881 drags, 99 merges and 64 reloads. Drags were also zoomed, let go off the sheet, and cut short by a key or a second finger. The map that was shown was always the one that was saved, Redo always reversed Undo, and nothing panicked.
- **The merge question,** in 135 rounds in all six districts, against a separate model. It never ruled out a way round that could be right.
- **Double clicks and taps whose second half lands on something new,** such as Set out, Go back or Drive it. None drove or threw a round away.
- **Saved work:** storage that's blocked or full (a notice says so), the Back button, Auto-pencil and Undo in a tab that missed a new round, and three tabs opening at once after a killed browser.
- **Hosting, screens and keys:** a subfolder, plain HTTP, seven windows from 320 to 2,560 pixels wide in dark mode, the number pad, digits that need Shift, and Ctrl or Alt with a shortcut.
- **Speed in every district,** with 1,000 and 10,000 moves. A check, a drive and handing in each took under a second.

### For the owner to decide

README.md rules out none of these, and each can be worked round. The worst is first.

1. **The merge question can ask for a guess when the notebook has settled it.** In Buttercup Close 1, make G 1 2 B 2 2 1 2 and press Merge C and A. It says "More than one way fits so far. Take the likeliest, or drive on", but only one way can be right. Take the other, "Fits, if E is A too", and merging E and A then says "No way fits". A player who drives on instead spends streets for nothing. Should it follow such an "if" through before it counts that way as fitting?
2. **On a phone, the zoom buttons can cover a loose end.** At 390 by 844, in Buttercup Close 1, make G 1 2 2 2 2 1 2. H's road 2 is under Zoom out, and tapping it picks nothing. Zooming in and panning frees it, but Tidy doesn't. A loose end was covered in 8 of 50 short drives. Should the map keep clear of the buttons?
3. **"Pencil in my trail" is only offered while the cart is off the map.** In Buttercup Close 2, make G 1 1, fetch the gold top, Clear and reload. The notebook has "?" at stops 1 to 3, but the cart is at A, so there's no button. Driving on with Auto-pencil doesn't bring it. Should it be there whenever part of the trail is missing?
4. **With Auto-pencil off, Undo also takes all that the pencil drew since the last edit.** In Churn Lane 5, make G 1, Tidy, make 2 1 2 1 2 and switch off Auto-pencil. One Undo takes five streets along with the Tidy, where with Auto-pencil on they'd stay. Redo brings them back. Should they stay?
5. **Backspace doesn't rub out,** and it's the key that a Mac laptop marks "delete". Only Delete and the button do. Should it work too?
