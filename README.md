# Milk Bottles in the Fog

A mapmaking puzzle. You drive a milk cart through a neighborhood where every corner looks the same, with two bottles to leave as markers. Draw a true map of the streets, hand it in, and the fog lifts.

It's a web page of HTML and SVG, written in Stet. Stet's pages are experimental, and this one has only been tried in Chromium.

    stet run --watch    # serves it at http://127.0.0.1:8080 (needs Node 22.15 or later)
    stet test           # runs the tests (--scripts adds three that need Python 3 and Chromium)
    stet prove          # proves the claims
    stet release        # writes the site to site/dist

## How to play

- **Drive** by the numbered signs, which count clockwise from the road you came in by. The keys are 1, 2, 3, and R to go back.
- **Set down a bottle** (G or B), and you'll know that corner when you come to it again.
- **Fetch a bottle** that's out in the fog by pressing its button (Shift+G or Shift+B). The cart drives there and collects it. G and B alone never drive.
- **Merge.** Down an unmapped street, the pencil always draws a new corner. When a bottle shows that two corners are one, merge them and choose which way round. Whatever follows from that is merged too.
- **Draw.** Drag a loose end onto another to join them, or a corner onto another to merge them. Picking one and then the other does the same, and works from the keyboard. Drag a corner to move it, or pick it and press Shift and an arrow. Delete or Backspace rubs out what's picked. Switch off Auto-pencil to draw everything yourself.
- **Zoom** with the buttons, which have a strip of their own beside or below each picture, so they cover nothing.
- **Check the map** once it has no loose ends, to learn whether it's proved (C). If it's in doubt, take the test drive (D).
- **Hand in the map** once it has no loose ends.

There are six districts, of 4 to 14 corners. The very first town is the same for everyone, and each later one is made up afresh. At the end of a round you can copy a link that sends a friend to the same town.

## The merge question

Two things always hold:

- **On a map with no mistake, the true way round is never ruled out.** As with the warnings, that takes A to be where you set out.
- **The question goes only by your map and your notebook.**

A way round fits only if all the other finds on your map can then be merged too, one after another and some way round, with no contradiction. The closing sentence counts just those ways.

| A way says | What it means |
|-|-|
| Fits your notebook | It leaves no find to merge. |
| Fits, if E is A too | That's the next find, and taking this way leaves it for you to merge. |
| Ruled out: E must be A too, but can't be | That find can't be merged any way round, or a later one then can't. |
| Ruled out: no blue top at stop 2 | Your map would lead to a bottle that wasn't there. |
| The streets can't lie that way | A corner would face two ways, or a street would begin and end at one exit. |

**The question opens within a second, so it has a limit.** For each way round, it tries at most 300,000 ÷ (150 + the notebook's moves) merges, on any machine. That's 1,500 for 50 moves, 260 for 1,000 and 29 for 10,000. A way that's still unsettled stays as "Fits, if", counts as fitting, and may yet lead to "No way fits". In random drives of under 40 streets, 99 ways in 100 needed no more than 130 tries, and none needed 900.

## Fetching a bottle

Two things always hold:

- **A fetch leaves the round just as the same moves would if you made them by hand.** They're noted and counted, Auto-pencil follows them, and Undo doesn't take them back. They keep or drop the check's answer as any moves do.
- **A fetch gives away nothing.** The cart knows only your map and your notebook. The town's own shortest way would show you streets that you haven't found, and then more than the bottles would tell corners apart.

So "as short a way as it can" is the shortest that you could have traced yourself:

- **It goes by your map's streets and those that you've driven,** to the nearest corner where the bottle has been seen since you set it down. It merges nothing for you. Where ways tie, it takes the lowest exit at the first corner where they part, and going back counts as 0.
- **It believes your map, even one that has been refused, until the notebook contradicts it.** An unfinished map sets out from A, and is contradicted if a bottle that stayed put was both seen and missed at one of its corners. A finished map sets out from the first start that fits the notebook, as in Check my map, and is contradicted only if there's none.
- **If that start stops fitting on the way, the cart goes on by the first that still fits,** just as a new fetch from that stop would. The right start can't be known, so even a true map, or one that's proved, can send the cart a longer way.
- **If the map is contradicted, before the fetch or on the way, the cart retraces your trail,** leaving out each there-and-back. That always finds the bottle, but it may be a long way, it doesn't ask first, and every street counts.
- **It ends as soon as the cart comes upon the bottle,** and leaves the other where it is. A notice says how many streets it took. If the round has changed in another tab, it makes no move, and says that it couldn't.

## Checking a map

Two things always hold:

- **A map that's called proved lifts the fog,** and a true map is never told that it can't be right.
- **The check gives away nothing.** In two towns of a district, the same notebook, map and wrong maps give the same answer, rival and drive, on any machine.

**Check my map** is there while the fog lasts and the map has no loose ends. It costs nothing, and changes nothing in the round. A town is *possible* if:

1. It has the briefing's corners and roads. It has no loops, unless the briefing allows them, and then any number.
2. It's in one piece, and can be laid flat.
3. From some start, your moves would have given your notebook.
4. It would have refused each of your wrong maps, for the reason given.

The answer comes within two seconds, even with 10,000 moves:

| Answer | What it means |
|-|-|
| Can't be right | Your map isn't a possible town. It names the first condition that fails. You can still hand the map in. |
| Proved | It's the only possible town. |
| In doubt | Another is possible. One such *rival* is drawn beside your map, with a test drive. |
| Too tangled to tell | The search gave up, which counts as not proved. It never does in the first four districts with up to 1,000 moves. |

- **The search's limit is 20 million steps.** A step is one drive followed on one candidate town, or one exit looked at, so the limit is the same on every machine. It takes about a third of a second on ours. The first four districts need under 10 million for 1,000 moves. The search reads the notebook from the first bottle that was left behind, so what tangles it is a long stretch soon after that with no bottle to go by.
- **If it gives up, it searches again by the later moves alone:** those after the longest stretch of streets with both bottles on the cart, and the latest if they tie. If they would have proved your map in a round of their own, and it's a possible town by the whole notebook, it's proved. A stretch that the notebook begins with is always skipped, so it's the longest of the others that counts.
- **The limit that's left.** That second search has 20 million steps of its own. If it gives up too, the check skips the longest stretch that's left in the same way, and so on, with half as many steps each time. That's under 60 million in all. So a map can still be too tangled if the later moves don't prove it by themselves, or if they tangle every search. A long way with a bottle out but never seen can do that, and so can several long stretches, each shorter than the last. If driving on doesn't cure that, collect both bottles, drive a longer stretch than any before, and prove the map from there.
- **Your map's picture** sets out by A's first road if that fits the notebook, and otherwise from the first start that does, which its caption names.
- **The rival** is laid out as Tidy would, so its drawing may have a crossing that the town doesn't need. On a phone it's below your map.
- **A test drive** can be made in both pictures, which agree on what you'd see until its last stop. Its moves are ordinary ones, whether you make them or press Drive it. It stops early if you see what neither picture expects, and then both are ruled out.
- **The answer is dropped** by any other move, by a change to the map's corners or streets, by a wrong map and by a reload. Moving a corner and Tidy keep it.
- **A winning map is proved** if the check would have said so as it was handed in, whether or not you pressed it. A round that's given up is called neither. A round or a best that an older page saved is not proved, and a win in a tab that still has that page saves all the bests as not proved, with no notice.

## Your work and your scores

Two things always hold:

- **A map or a drive is never lost** without your agreeing to it or being told.
- **A best score changes only when a true map lifts a town's fog for the first time** in this browser.

They come down to these rules:

- **One round is kept at a time,** in the browser, and all tabs share it. A step that can't be undone is only taken if the round is still the one that you were shown.
- **A browser that dies keeps your work.** The round and the best scores come back as they were two seconds before the end, or later.
- **A notice says when a save can't be read.** If it's the round, the page starts at the first town. A round whose sheet or drives don't fit its district's number of roads is one that can't be read. The best scores have a notice of their own, and losing one doesn't lose the other. So does the list of towns that you've seen, which then starts afresh. A notice comes each time that the page opens, until that save has been replaced.
- **Nothing is repaired,** and any other save that was edited by hand is believed, even a forged win or a shortened list of towns.
- **A town that has been seen earns no best score.** A town is a district and a number. It's seen once its fog has lifted in this browser, by a true map or by giving up, and it stays seen. Playing it again is a practice round, which says so, and is judged and counted as ever. Of the rounds from before there were practice rounds, only the saved one counts as seen, and only if it's over. Their scores stay.
- **Leaving a town before its fog lifts doesn't make it seen.** If you come back by a link, the count starts afresh, and can earn a best.
- **If storage is blocked or full,** a notice says so, and the round goes on unsaved.
- **Clear asks first,** unless the sheet has only corner A and no street. The notebook and the bottles stay, and Undo brings the map back. If the round changed while the question was open, nothing is cleared.
- **A link replaces a finished round without asking,** as New round does.
- **What an older version of the page saved is taken over once.** If you play on in a tab that still has that version, it isn't kept, and a notice says so the next time that the page opens.

## The rules, and how each is kept

### Proved

These hold for every town, every map and every list of moves:

- **Streets lead back the way they came,** in the town and on your map. After any drive, going back returns you to the corner that you left.
- **A town is in one piece, and every exit has a street.**
- **Exit N is N places clockwise** from the road just used.
- **There are exactly two bottles,** each on the cart or at one corner. A bottle moves only when you set it down from the cart, or collect it at its own corner. Until you collect it, you see it if and only if you're back at the corner where you left it.
- **The notes of your drive, what's in sight now and the stops of the replay** all follow the rules above, from the first move to the last. rules/rulebook.stet writes those rules out plainly.
- **Only the bottles tell corners apart.** Until you set one down, the same drive gives the same notes in any two towns whose corners have as many roads.
- **A map is accepted if and only if it has the town's connections and clockwise orders.** Where its corners are drawn, what their letters are and which way they face make no difference. A true map can always be handed in while the fog lasts, even after wrong ones, and nothing else wins a round.
- **The reason that's recorded for a wrong map is the right one:** too few corners, too many, a mirror image, or else the wrong streets.
- **A round stays in its town.** No move or wrong map is taken back, and a round that's over keeps its map and its result.
- **Moving a corner** puts it in its new place, and moves no other. Neither that nor tidying changes what the map says, and the pencil never changes a street that's there.
- **A score is earned only by a true map,** and counts that round's wrong maps and streets driven. It's marked proved if and only if the check would have said so as the map was handed in. A district's best is the better of that score and the old best, and no other district's changes.
- **A town that has been seen earns no score, and stays seen.** The end of a round marks its own town as seen, and no other. If that town was new, the round's score counts, and otherwise it's a practice round. That the page records each end, once, is only tested.
- **Your map's corners have as many roads as the district's,** and no drive takes an exit that isn't there.
- **The check gives away nothing.** Two rounds in a district with the same notebook, streets and wrong maps get the same answer, rival and drive.
- **The check never says that a true map doesn't fit the notebook,** however it's lettered and turned. That it passes the other three conditions is only tested.
- **When your map is in doubt, it and the rival both fit the notebook,** and each has the cart and the bottles where the notebook leaves them. The test drive can be made in both, and they agree until its last move and differ there. That the check is handed your round's whole notebook is only tested.
- **A test drive's verdict is right.** It rules out your map's picture, the rival's or both: whichever didn't expect what you saw. No other move counts as part of the drive. That the drive always ends in a verdict is only tested.
- **A fetch leaves the saved round just as its moves would, made one at a time by hand.** It drives only while its bottle is out of sight, and handles nothing but that bottle, as its last move. If it reports success, the bottle is on the cart, and the count is the streets that it drove. The other bottle stays where it was.
- **A fetch's moves give away nothing.** Each is worked out from your map, your notebook and what its earlier moves showed, and from nothing else about the town.

Where the proofs stop:

- **That a map which is called proved lifts the fog is only tested,** as described below.
- **That a fetch gets its bottle, by the shortest way that you know, is only tested.** No proof says that it can't stop short, and where it stopped could give something away.
- The proofs are about the functions in rules/ and checking/, and tidying. That the page calls them with the right values, and draws what they return, is only tested.
- They're about calls that return. No claim says that the code never panics, or that making up a town ends.
- That a true map can always be handed in is proved of a round that was begun and played by these rules. Someone who edits the saved round by hand can add a false refusal, or award themselves a win.

### Checked by the compiler

package.stet has these limits:

- Only rules/game.stet may call the generator. The town that's driven, the one that's judged and the one that's revealed all come from `Game.address`.
- Only state/play.stet may add a score.
- The street's views can't read the page's state. Only state/play.stet may read what's saved. The street's views are handed the number of roads, the notes, what's in sight and the test drive's next step.

### Checked at run time

- A town that's been made up is checked against the rules for a town, and for its size and its loops. If it fails, another is tried.
- A saved map is checked as it's read: its streets have to lead back, and to end at corners that are on the sheet. So is a saved round, whose sheet and drives have to fit its district.
- A rival is put through the same four conditions as your map before it's shown.

### Only tested

- **That the search misses no town,** which is what "Proved" rests on. With no notebook, it finds as many towns as mathematicians have counted: the gate tries up to eight corners, and slow/every_shape.stet all 12.9 million of the two largest districts. With notebooks and wrong maps, the check is compared with a model that tries every town of the first three districts. In all six, a rival that's drawn as the map is never called proved.
- That the moves after a long stretch with both bottles on the cart still prove a map, and never prove one that has a rival. That's tried in a few towns of The Pea-Souper, with up to three such stretches.
- **That a true map is never told that it can't be right** for its corners, its loops, its pieces, lying flat or a wrong map. slow/every_town.stet checks all six million towns as they're first lettered, with no wrong maps. Other letterings and wrong maps are tried on a sample.
- That a map which isn't possible is told so, with the first condition that fails, and that there's always a test drive.
- **That the merge question rules out just the ways round that it should, and never the true one.** It's compared with a slow model, and with the real town, on generated drives in every district. That it isn't handed the town can be seen in rules/choice.stet. test/long_rounds.py times it on a knotty drive, with up to 10,000 moves.
- **That a fetch always gets its bottle, by the shortest way that you know and with ties broken as described.** It's compared with a slow model in generated rounds of every district, with maps that are blank, partial, true, relettered and wrong. On true maps, it's also compared with a new fetch from each of its stops.
- What a fetch does to the check's answer and to Undo, and its notices.
- A fetch's speed. In test/long_rounds.py, one takes 0.2 s on a notebook of 10,000 moves, and 1 s to retrace all 10,000. If Auto-pencil is on and the sheet has both room and loose ends, retracing is slower, and the page freezes meanwhile: by hand we timed 0.3 s for 1,000 streets, and 40 s for 10,000.
- The two seconds. test/long_rounds.py times the built page on notebooks of 10,000 moves.
- That the cart, the bottles and the exit numbers can be read on a phone, and that no mark is under the zoom buttons or cut off while the whole map is shown. test/marks_in_view.py measures the map and the check's pictures in ten windows, from 320 pixels wide.
- **That every corner looks the same.** The street's markup is compared on arriving by every exit of four towns, with both bottles on the cart. The test reads a fixed list of attributes, and not the pixels.
- That the page drives, judges and reveals the same town. One town of each district is driven all over and handed in, and two `tested claim`s in state/play.stet compare the towns after each event of every page test.
- Making up a town: that it ends, fits its briefing and has no crossings. The gate tries a sample, and slow/every_town.stet tries all six million in a few minutes. That the streets you see at the end keep their clockwise order is only tried on a sample.
- That a town can be mapped by the bottles alone. A robot that sees only what you see maps generated towns of every district.
- That a wrong map is known again under other letters, and isn't counted twice. That a true map is never mistaken for it is proved.
- What the pencil draws, merging, the warnings about finds and missing bottles, Undo, and how neat a tidied map is.
- Everything that's drawn or clicked, including the notebook's lines, the words for each wrong map, and that a corner's exits are shown in their clockwise order.
- Saving, the notices, an older page's saves, and Clear's question.
- Several tabs, including one that has missed another's changes or has a question open.
- That work outlasts a killed browser. test/killed_browser.py kills Chromium after each kind of step. The page waits for that work to come back by asking Storage for a file, which works today but isn't promised by Stet.

## What the brief left open

- All of a town's corners have the same number of roads, three or four, so that counting them tells you nothing.
- The bottles can be told apart. A bottle marks a corner, and not one of its roads.
- Two streets may join the same corners, and in later districts a street may loop back to its own. There are no bridges or dead ends.
- A mirror image is a wrong map. A wrong map doesn't end the round, and the same one is counted only once, however it's lettered and turned.
- Scores are compared by wrong maps, then proved before not proved, and then by streets driven.
- Undo takes back drawing, but never driving, and it's forgotten at a reload. With Auto-pencil off, it also takes back all that the pencil drew since the last edit.
- Pencil in my trail is only offered while the cart is off the map, even if an earlier part of the trail is missing.
- A sheet holds 26 corners. Corner A is where you set out, and can't be rubbed out.
- The cart on your map, and the warnings, go by that start. If a finished map only fits your notebook from another start, the page says so, and doesn't call it wrong.

## The code

All of the page is in site/src.

| Folder | What's there |
|-|-|
| rules | Streets, towns, the round, the sketch, the merge question, the fetch, the judge and the scores, with their claims |
| checking | Check my map: the conditions, the search for a rival and the test drive |
| planning | Making up a town from a seed, and its scenery |
| shapes | The curves and the layout of a sketch |
| state | The page's vars: the saved round, the check's answer, and what's being picked or dragged |
| street | The foggy corner and the bottles' buttons, which know only what the driver does |
| views | The rest of what's drawn, each with its style sheet |

The page uses Stet's look, icons, dialogs, toasts, shortcuts, extra/undo and extra/zoomable. It leaves extra/data_table, because the notebook is a log that only makes sense in its own order, with nothing to sort or filter. It leaves extra/panes, because the street is a square that takes its size from the window, and a map and its rival just share the sheet.
