# Milk Bottles in the Fog

This is a puzzle for people who like making maps. You drive a milk cart through a town where every corner looks the same, with two bottles to leave as markers. Finding one again shows that a loop has closed. Draw a true map of the streets, hand it in, and the fog lifts.

## Run it

It's a web page of HTML and SVG, written in Stet. Stet's pages are experimental, and this one has only been tried in Chromium.

    stet run --watch    # serves it at http://127.0.0.1:8080 (needs Node 22.15 or later)
    stet test           # runs the tests (--scripts adds three that need Python 3 and Chromium)
    stet prove          # proves the claims
    stet release        # writes the site to site/dist

## Map your first town

A new browser always opens on the same town, in Buttercup Close. Its briefing says that it has four three-way corners. As you drive, a notebook records what you see, and a pencil draws a new corner at the end of each unmapped street.

1. Press **Set down gold top**, and take exit **1**. Press **Set down blue top**, and take exit **1** again, and then **1** once more. There's the gold top, so the corner that the pencil called D is really A.
2. Take exit **2**. The blue top isn't there, so that wasn't the street to B.
3. Press **Merge D and A**. The page asks which way round they lie, and only one way fits. Take **A's exit 2, coming from B**.
4. The advice asks "Where do the loose ends lead?" Take exit **1**, and you find the blue top.
5. Press **Merge D and B**. Two ways fit, so you have to guess. Take **B's exit 1, coming from C**.
6. Two loose ends are left. Drag one onto the other to join them.
7. Press **Check my map**. It says "Proved", because no other town agrees with what you've seen.
8. Press **Hand in map**. The fog lifts, and the page says "Your best here: 5 streets · Proved".

In the page, How to play lists all the keys.

## What is proved, and what is only tested

Stet proves how the cart and the bottles behave, which maps win, what counts toward a best score, and that neither the check nor a fetch's moves give the town away. The next section has each of those rules, and says where its proof stops.

The proofs hold for every town, map and list of moves. They cover the functions in rules/ and checking/, and tidying, but only for calls that return. None says that the code never panics.

The rest, including all of "The other rules" below, is only tested:

- **The check's "Proved"** rests on a search that must miss no town. With no notebook, it finds as many towns as mathematicians have counted: the tests go up to eight corners, and slow/every_shape.stet goes through all 12.9 million of the two largest districts. With notebooks and wrong maps, it's compared with a model that tries every town of the first three districts. Rivals are tried as maps in all six, and skipping long stretches is tried in a few towns of The Pea-Souper.
- **The merge question and a fetch's route** are compared with slow models, on generated rounds in every district.
- **Making up a town** has to end, and give a town that fits its briefing and that the check thinks possible. slow/every_town.stet tries all six million, as they're first lettered. Samples are used for other letterings, for the clockwise order of the streets that you see at the end, and for a robot that maps towns by the bottles alone.
- **The page** has to call the rules with the right values, and draw what they return. Page tests cover that, and the pencil, merging, the warnings, Undo, saving and several tabs.
- **Speed, small screens and a killed browser** are tried in Chromium, by the scripts in test/.

A town that's been made up, a save that's read and a rival that's about to be shown are also checked each time, as the page runs.

## Rules that always hold

Each is proved, except where it says otherwise.

1. **Streets lead back the way they came,** in the town and on your map. A town is in one piece, and every exit has a street. Exit N is N places clockwise from the road just used. Your map's corners have as many roads as the district's, and no drive takes an exit that isn't there.
2. **There are exactly two bottles,** each on the cart or at one corner. A bottle moves only when you set it down, or collect it at its own corner. Until then, you see it just when you're back where you left it. The notes of your drive, what's in sight and the replay's stops all follow these first two rules.
3. **Only the bottles tell corners apart.** Until you set one down, a drive gives the same notes in any two towns whose corners have as many roads. That corners also look alike is only tested, by comparing the street's markup, and not its pixels, in four towns.
4. **A map wins if and only if it has the town's connections and clockwise orders,** however it's placed, lettered and turned. A true map can always be handed in while the fog lasts, unless the save was edited by hand. A wrong map is given the right reason: too few corners, too many, a mirror image, or else the wrong streets.
5. **A round stays in its town.** No move or wrong map is taken back, and a round that's over keeps its map and its result.
6. **Rearranging a map never changes what it says.** Moving a corner puts it in its new place and moves no other, tidying keeps every street, and the pencil never changes a street that's there.
7. **A best score changes only when a true map lifts a town's fog for the first time** in this browser. The score counts that round's wrong maps and streets, and is marked proved just if the check would have said so, pressed or not. Only that district's best changes, and only for the better. A round's end marks its own town as seen, for good, and no other. That the page records each end once is only tested.
8. **A map that's called proved lifts the fog, and a true map is never told that it can't be right.** This is only tested, except that a true map is proved to fit the notebook.
9. **The check gives away nothing.** In two towns of a district, the same notebook, map and wrong maps give the same answer, rival and test drive, on any machine.
10. **A test drive tells a map from its rival.** Both fit the notebook, and each has the cart and the bottles where that leaves them. The drive can be made in both, and they agree until its last move and differ there. It rules out whichever didn't expect what you saw, and no other move counts as part of it. That the check is handed your whole notebook, and that there's always a drive and a verdict, are only tested.
11. **A fetch leaves the round just as the same moves would by hand.** It drives only until it sees its bottle, then collects it, and leaves the other where it is. If it reports success, the bottle is on the cart and the count of streets is right. That it always gets the bottle is only tested.
12. **A fetch gives away nothing.** Each move is worked out from your map, your notebook and what its earlier moves showed. No proof says that it can't stop short, which could give something away.
13. **The merge question goes only by your map and your notebook, and never rules out the true way round** on a map with no mistake, taking A as the start. This is only tested.
14. **A map or a drive is never lost** without your agreeing to it or being told. This is only tested.

## The other rules

### Towns

There are six districts, of 4 to 14 corners, and each has towns numbered from 0 to 999,999. New round picks one at random. At a round's end, you can copy a link that sends a friend to the same town.

All of a town's corners have the same number of roads, three or four. Two streets may join the same corners, and in later districts a street may loop back to its own. There are no bridges or dead ends. The two bottles can be told apart, and each marks a corner, not one of its roads.

### Driving and drawing

- The keys 1, 2 and 3 take an exit, and R goes back. G and B set down or collect a bottle, and never drive.
- Drag a loose end onto another to join them, or a corner onto another to merge them. Picking one and then the other does the same, and works from the keyboard. Whatever follows from a merge is merged too.
- Drag a corner to move it, or pick it and press Shift and an arrow. Delete or Backspace rubs out what's picked. Switch off Auto-pencil to draw everything yourself.
- A sheet holds 26 corners. Corner A is where you set out, and can't be rubbed out.
- The cart on your map, and the warnings, go by that start. A finished map may fit your notebook only from another. Then the advice, the check and a fetch all go by **the first start that fits**, in order of letters and then of roads, and the map isn't called wrong.
- Pencil in my trail is only offered while the cart is off the map, even if an earlier part of the trail is missing.
- Undo takes back up to 200 edits, but never a move, and it's forgotten at a reload. With Auto-pencil off, it also takes back all that the pencil drew since the last edit.
- Clear asks first, unless the sheet has only corner A and no street. The notebook and the bottles stay, and Undo brings the map back.
- The zoom buttons have a strip of their own. While the whole map is shown, no mark is covered or cut off, and the cart, the bottles and the exit numbers can be read, in windows from 320 pixels wide.

### The merge question

A way round fits only if all your other finds can then be merged too, some way round, with no contradiction. The question's closing sentence counts just those ways.

| A way says | What it means |
|-|-|
| Fits your notebook | It leaves no find to merge. |
| Fits, if E is A too | That's the next find, which this way leaves for you to merge. |
| Ruled out: E must be A too, but can't be | That find can't be merged any way round, or a later one then can't. |
| Ruled out: no blue top at stop 2 | Your map would lead to a bottle that wasn't there. |
| The streets can't lie that way | A corner would face two ways, or a street would begin and end at one exit. |

The question opens within a second, because each way gets at most 300,000 ÷ (150 + the notebook's moves) trial merges, on any machine. That's 1,500 for 50 moves, 260 for 1,000 and 29 for 10,000. A way that's still unsettled stays as "Fits, if", counts as fitting, and may yet lead to "No way fits".

### Fetching a bottle

While a bottle is out in the fog, its button fetches it (Shift+G or Shift+B). Its moves are ordinary ones, for the notebook, Auto-pencil, Undo and the check's answer alike. Every street counts, and a notice says how many it took, or that it couldn't fetch.

- The cart takes the shortest way, by your map's streets and those that you've driven, to the nearest corner where the bottle has been seen since you set it down. It merges nothing for you. Where ways tie, it takes the lowest exit where they part, and going back counts as 0.
- It believes your map, even one that has been refused, until the notebook contradicts it. An unfinished map sets out from A, and is contradicted if a bottle that stayed put was both seen and missed at one of its corners. A finished map is contradicted if no start fits.
- If its start stops fitting on the way, it goes on by the first that still fits, as a new fetch would. So even a true map, or one that's proved, can send it a longer way.
- If the map is contradicted, before the fetch or on the way, it retraces your trail, leaving out each there-and-back. That may be a long way, and it doesn't ask first.
- A fetch takes about 0.2 s on a notebook of 10,000 moves, and 1 s to retrace them all. If Auto-pencil is on and the sheet has both room and loose ends, retracing freezes the page for longer: about 0.3 s for 1,000 streets, and up to 40 s for 10,000.

### Checking a map

While the fog lasts, a map with no loose ends can be checked (C). That costs nothing, changes nothing in the round, and takes under two seconds even with 10,000 moves. A town is *possible* if:

1. It has the briefing's corners and roads. It has no loops, unless the briefing allows them, and then any number.
2. It's in one piece, and can be laid flat.
3. From some start, your moves would have given your notebook.
4. It would have refused each of your wrong maps, for the reason given.

| Answer | What it means |
|-|-|
| Can't be right | Your map isn't a possible town. It names the first condition that fails. You can still hand the map in. |
| Proved | It's the only possible town. |
| In doubt | Another is possible. One such *rival* is drawn beside your map, or below it on a phone, with a test drive. |
| Too tangled to tell | The search gave up, which counts as not proved. It never does in the first four districts with up to 1,000 moves. |

- Your map's caption names its start, unless that's A's first road. The rival is laid out as Tidy would, so its drawing may have a crossing that it doesn't need.
- A test drive's moves are ordinary ones, whether you make them or press Drive it (D). It stops early if you see what neither picture expects.
- The answer is dropped by any other move, by a change to the map's corners or streets, by a wrong map and by a reload. Moving a corner and Tidy keep it.

The search gives up after 20 million steps, or about a third of a second. A step is one drive followed on one candidate town, or one exit looked at. It reads the notebook from the first bottle that was left behind, so what tangles it is a long stretch soon after that with no bottle to go by.

Whenever it gives up, it skips past the longest stretch of streets that it read with both bottles on the cart, or the latest if they tie, and searches by the later moves alone. If they leave no rival to a possible map, that map is proved. If they leave one, or there's no stretch to skip, it's too tangled. The searches get 20, 20, 10, 5 million steps and so on, which is under 60 million in all.

A long way with a bottle out but never seen can tangle every search, and so can several long stretches, each shorter than the last. If driving on doesn't cure that, collect both bottles, drive a longer stretch than any before, and prove the map from there.

### Handing in, and scores

- A map can be handed in once it has no loose ends. A wrong one doesn't end the round, and is counted only once, however it's lettered and turned.
- Scores are compared by wrong maps, then proved before not proved, and then by streets driven. A round that's given up has no score, and is called neither proved nor not proved.
- A town is *seen* once its fog has lifted, by a true map or by giving up. Playing it again is a practice round, which says so, and is judged and counted as ever. If you leave a town while it's foggy and come back by a link, the count starts afresh, and can still earn a best.

### Saving

- One round is kept at a time, in the browser, and all tabs share it. A move, a fetch, Clear or any step that can't be undone is only taken if the round is still the one that you were shown. Otherwise a notice says so.
- A link or New round asks before it replaces a round that's under way, but not a finished one.
- If the browser dies, the round and the scores come back as they were two seconds before, or later. The page waits for them by asking Storage for a file, which works today but isn't promised by Stet.
- If storage is blocked or full, a notice says so, and the round goes on unsaved.
- The round, the scores and the list of seen towns are saved apart. One that can't be read starts afresh, with its own notice at each opening until it's replaced. For the round, that means the first town. A round can't be read if its streets don't lead back or leave the sheet, or if its sheet or drives don't fit its district's number of roads.
- Nothing is repaired. Any other save that was edited by hand is believed, even a forged win or a shortened list of towns.
- What an older version of the page saved is taken over once. Its bests stay, but they and its round count as not proved. Only that round's town counts as seen, and only if the round is over.
- If you play on in a tab that has the older version, that isn't kept, and a notice says so at the next opening. A win in a tab from before Check my map saves all the bests as not proved, with no notice.

## The code

All of the page is in site/src. The tests of x.stet are in x.tests. They write a street from A's road 2 to C's road 1 as A2-C1, and rules/samples.tests has their maps.

| Folder | What's there |
|-|-|
| rules | Streets, towns, the round, the sketch, the merge question, the fetch, the judge and the scores |
| checking | Check my map: the conditions, the first start that fits, the search for a rival and the test drive |
| planning | Making up a town from a seed, and its scenery |
| shapes | The curves and the layout of a sketch |
| state | The page's vars: the saves, the moves, Undo, the records, the check's answer, and what's picked or dragged |
| street | The foggy corner and the bottles' buttons, which know only what the driver does |
| views | The rest of what's drawn, each with its style sheet |

rules/rulebook.stet and checking/replay.stet write the rules out plainly for the proofs. Like the tests' slow models, they stay apart from the code that they check.

The compiler enforces the limits in package.stet. Only rules/game.stet may make up a town, so the one that's driven, judged and revealed comes from one place. Only state/saves.stet may touch storage, and only state/records.stet may add a score. The street's views can't read the page's state.

The page uses Stet's look, icons, dialogs, toasts, shortcuts, extra/undo and extra/zoomable. It leaves extra/data_table, because the notebook is a log with nothing to sort or filter. It leaves extra/panes, because the street takes its size from the window, and a map and its rival just share the sheet.
