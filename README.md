# Milk Bottles in the Fog

A mapmaking puzzle. You drive a milk cart through a neighborhood where every corner looks the same, with two bottles to leave as markers. Draw a true map of the streets, hand it in, and the fog lifts.

It's a web page of HTML and SVG, written in Stet. Stet's pages are experimental, and this one has only been tried in Chromium.

    stet run --watch    # serves it at http://127.0.0.1:8080 (needs Node 22.15 or later)
    stet test           # runs the tests
    stet prove          # proves the claims
    stet release        # writes the site to site/dist

## How to play

- **Drive** by the numbered signs, which count clockwise from the road you came in by. The keys are 1, 2, 3, and R to go back.
- **Set down a bottle** (G or B), and you'll know that corner when you come to it again.
- **Merge.** Down an unmapped street, the pencil always draws a new corner. When a bottle shows that two corners are one, merge them and choose which way round. Whatever follows from that is merged too.
- **Draw.** Drag a loose end onto another to join them, or a corner onto another to merge them. Picking one and then the other does the same, and works from the keyboard. Switch off Auto-pencil to draw everything yourself.
- **Hand in the map** once it has no loose ends.

There are six districts, of 4 to 14 corners. The very first town is the same for everyone, and each later one is made up afresh. At the end of a round you can copy a link that sends a friend to the same town.

## The rules, and how each is kept

These are proved, for every town and every map:

- **Streets lead back the way they came,** in the town and on your map. After any drive, going back returns you to the corner that you left.
- **A town is in one piece, and every exit has a street.**
- **Exit N is N places clockwise** from the road just used.
- **There are exactly two bottles,** each on the cart or at one corner. A bottle moves only when you set it down from the cart, or collect it at its own corner. You see it just when you're at that corner.
- **A map is accepted if and only if it has the town's connections and clockwise orders.** Where its corners are drawn, what their letters are and which way they face make no difference.
- **Handing in** judges the map on the sheet against that round's town. This one assumes that making the town and judging the map come to an end without a panic.
- **A best score is never replaced by a worse one.**

These are only tested:

- Making up a town: that it fits its briefing and has no crossings, and that the streets you see at the end are the ones you drove.
- That a town can be mapped by the bottles alone. A robot that sees only what you see maps generated towns of every district.
- That a true map can always be handed in, and the reason that's given for a wrong one.
- The notebook, the pencil, merging, the warnings about finds and missing bottles, Undo, and tidying.
- Everything that's drawn or clicked, including that a corner's exits are shown in their clockwise order, and saving.

That all corners look alike comes from how the code is arranged: the street's picture is drawn from the number of roads and the bottles in sight, and nothing else about the town.

## What the brief left open

- All of a town's corners have the same number of roads, three or four, so that counting them tells you nothing.
- The bottles can be told apart. A bottle marks a corner, and not one of its roads.
- Two streets may join the same corners, and in later districts a street may loop back to its own. There are no bridges or dead ends.
- A mirror image is a wrong map. A wrong map doesn't end the round, and the same one is counted only once.
- Scores are compared by wrong maps first, and then by streets driven.
- Undo takes back drawing, but never driving, and it's forgotten at a reload.
- A sheet holds 26 corners. Corner A is where you set out, and can't be rubbed out.
- One round is kept at a time, in the browser, and all tabs share it. If what's saved can't be read, the page starts again at the first town.

## The code

All of it is in site/src.

| Folder | What's there |
|-|-|
| rules | Streets, towns, the round, the sketch and the judge, with their claims |
| planning | Making up a town from a seed, and its scenery |
| shapes | The curves and the layout of a sketch |
| state | The page's vars: the saved round, and what's being picked or dragged |
| views | What's drawn, each with its style sheet |

The page uses Stet's look, icons, dialogs, toasts, shortcuts, extra/undo and extra/zoomable. It leaves extra/data_table, because the notebook is a log that only makes sense in its own order, with nothing to sort or filter. It leaves extra/panes, because the street is a square that takes its size from the window.
