# Reviews

## 2027-01-09, at ff4f28b: no bug found

Moves and streets are written as in the tickets. G and B set down the bottles, g collects the gold top, a number takes that exit and 0 goes back. A2-C1 is a street from A's road 2 to C's road 1.

### What was tried

All of it was in the built page, in Chromium.

- **236 random rounds in all six districts,** with blank, true, relettered and wrong maps, mixing drives, merges, rubbing out, Undo, Clear and reloads. A separate model agreed with every notebook, 540 fetches and 53 maps that were handed in. In 354 checks, no wrong map was called proved and no true map was told that it can't be right. Every test drive ended in a verdict.
- **Doing things twice:** double and triple clicks, a double tap and a held Enter on Fetch, and double clicks on Clear and Give up.
- **Keys and screens:** Caps Lock, Shift+G behind each dialog, and touch at 390 pixels wide.
- **Saved work:** a frozen tab, two tabs fetching in turn, saves that were cut short or didn't fit, bad links, and Clear, then a fetch, then Undo.

### For the owner to decide

README.md allows each of these, but a player could be hurt by it. The worst is first.

1. **A fetch can spend many streets without asking.** In The Pea-Souper 1, draw the true map with M2-N2 M3-N3 in place of M2-N3 M3-N2, and make G 2 1 2 2 2 1 1 2 1 2 1 1 1 1 2 1 2 2 1 2 2 1 1 1 1 2 2 2 1 1. The page shows no warning, and the gold top is one street away. Fetch finds the map wrong on the way, retraces the whole trail and takes 40 streets, which all count. Should it stop and ask before it retraces?
2. **A true map that's called proved can mislead a fetch.** In Buttercup Close 9, draw A1-B1 A2-C1 A3-C3 B2-D2 B3-D1 C2-D3, and make G 0 2 2. The check says "Proved". Fetch guesses the wrong start and takes 5 streets, where retracing takes 3 and exit 2 takes 1. How to play only warns of a map that "turns out to be wrong". Should it try the map's other starts first?
3. **A fetch follows a map that has been refused.** In Buttercup Close 5, draw A1-B1 A2-C1 A3-D1 B2-D3 B3-C2 C3-D2, make G 1 1 and hand it in. With "The fog stays" showing, Fetch goes by that map and takes 4 streets, where retracing takes 2.
4. **Leaving a town before its fog lifts wipes the count.** Open `?district=churn&town=5`, drive, start a new round, and open the link again. A true map then earns a best of "0 streets · Not proved". Should a town that was driven in be a practice round too?
5. **A careless opening can cost a round its proof.** In The Pea-Souper 1 with the true map, make G 1 0 g, drive 40 streets with both bottles on the cart, and then set both down. The check said "Too tangled to tell" after 100 more streets, and after 1,000. The page doesn't say why.
6. **A win in a tab with the page from before Check my map takes "Proved" off the other bests,** with no notice. "3 streets · Proved" became "3 streets · Not proved".
7. **A very long retrace freezes the page,** if Auto-pencil is on and the sheet is blank. It took 0.4 s for 1,000 streets, 2 s for 3,000 and 17 s for 10,000. A real round is unlikely to be that long.

### What's called proved

Three slips were planted in a scratch copy, and all 165 claims were still proved. The committed code has none of them.

- A fetch stops short, depending on the real town's size.
- A test drive that rules out the rival ends with no verdict.
- `Game.check` hands the check an empty notebook.
