# Plates Along the Pass

This is a game and a toy for anyone who wants to see friction at work. You skim spinning dinner plates across a steel counter, where wet and oily streaks bend their paths and the food slides behind. You can play freely, take on eight challenges called tickets, or write a ticket and send it to a friend.

It's a web page of HTML and SVG, written in Stet. Stet's pages are experimental, and this one has been tried only in Chromium.

## Run it, and win a first ticket

You need Stet, and Node 22.15 or later. Run this in the project's folder:

    stet run

1. Open http://127.0.0.1:8080, and choose **Dry run** on the rail at the top.
2. Set the sliders to **8° left**, **64%** and **↻ 0.6 rev/s**. The dots show where the plate will go.
3. Press **Skim it**. The plate stops inside the lamp's ring, and a slip gives you three stars.

You can also pull a plate back and let go, and roll the wheel during the pull to set its spin. Escape calls a pull off, and so does losing the pointer. The panels show the friction under the chosen plate, each food's jolt against its grip, and where the peas are. Slow motion makes them easier to follow.

## What's proved and what's tested

The main rules of physics, judging, layout and links are proved, which means that they hold for every input. Below, each of them is marked **Proved**. Unless it says otherwise, every other rule is only tested. That includes all that the page draws and keeps, and how its controls call the rules. The sounds are tested only by which notes are asked for.

    stet prove          # proves the claims
    stet test           # runs the tests, some of them in Chromium
    stet test --scripts # also measures the rings' contrast, with Python 3
    stet release        # proves and tests, and then writes the site to site/dist

## The physics

### Friction comes from whatever is on the counter

- **Proved:** Each of the 24 points of a plate's foot feels the towel and its motion, if that's under it. Otherwise it feels the topmost liquid there, or else steel. Sauce lies on oil, and oil on water. The four nearest depths on a grid decide whether a spot is wet, though rounding may decide a puddle's very edge. A point that overhangs the counter feels what's on the nearest edge.
- **Proved:** A plate's friction is worked out from those points, whether or not it's in the hand. At up to 64 m/s, a point drags no more than its surface's friction times the weight that it bears. That weight is proved only to lie between about a tenth of an even share and twice it.
- **Proved:** Smearing neither makes nor loses liquid, and sauce drips onto the counter only from a whole plate.

Where a spill lands, the surfaces' numbers, the friction on loose food, and the forces' size and direction are only tested, against textbook distances and a plain model. So is how well a puddle's outline matches what a plate feels.

### On a still surface, friction never adds energy

- **Proved:** While the towel is still, each step of friction stops a plate that's left to itself, or takes some of its energy. The proved loss is far below the real one, so how fast a plate slows, and that it isn't stopped short, are only tested.
- **Proved:** With the towel still and no hand on any plate, a whole step of friction, hits and falls adds no energy to the plates, apart from under a millionth of a joule for rounding.
- **Proved:** Food on the floor never speeds up, and friction never speeds up loose food on still ground. It's only tested that food gains no speed by bouncing off something still.

The first two proofs hold up to the energy of one plate at 44 m/s, and the second for up to twelve plates and four pots. That play stays within those limits is only tested. Above that energy, the rule for friction is checked on every call, and a plate that would gain energy keeps the motion that it had.

### Food slips only when the jolt exceeds its grip

- **Proved:** Food or sauce that sits on a whole plate stays exactly where it is on it, unless the jolt at that spot is more than its grip, and then it always lets go. The jolt comes from the plate's spin and that step's real change in its motion, so a plate that glides evenly with no spin has none.
- **Proved:** What's slipping takes hold again only when its grip can bear the jolt, and it has stopped dead or stalled. Solid food then does take hold, if its grip can also bear the push of the rim and its neighbors.
- **Proved,** for any wait of up to an hour: Solid food that has slipped for 1.5 seconds on a still plate stalls, if it's slow enough and its grip can hold it. The speed that's slow enough starts from nothing, and grows by 2.5 mm/s each second. Anything faster rolls on, and sauce never stalls.

The grips' numbers, how food moves once it's slipping, and that the jolt matches a spot's real acceleration are only tested. A custard's lean isn't a slip, since its base stays put.

Everything is at rest within five seconds of the plates and the towel, and nothing on a plate is stopped at 5 mm/s or more. Then every gauge says "holding", and the ticket is served or the dots come back. A plate that's in the hand hasn't stopped. All this is only tested, by random moves and thousands of heaps of peas.

### Every pea remains on a plate, the counter or the floor

- **Proved:** No step makes or loses a pea, and nor does taking a plate away. Adding a plate loses none. Each pea is inside the rim of a whole plate, within the counter's edges, or on the floor of the room, and the three counts are right.
- **Proved:** After a step, each whole plate's center is on the counter.

A plate whose center passes an open edge falls and breaks. Start over begins again with fresh peas.

### Where it departs from a real kitchen

Plain sliding friction barely bends a plate's path, so two more effects act on the foot, and both only take energy away. A puddle pushes back on the edge that plows into it. A skimming plate leans on its trailing edge, and so curls like a curling stone.

Friction is lower than life, and food is too light to affect a plate. An overhanging point of the foot keeps its share of the weight. The towel slides under pots and standing plates, and loose food may rest a little way under a rim.

## Playing

### Skims, the towel and the keys

A plate that's still moving can't be skimmed again. Adding a plate leaves the chosen one chosen, and if that one breaks or is taken away, the oldest whole plate is aimed. Start over aims the plate that you last chose if it's in the fresh layout, and otherwise the first.

Drag the towel slowly to tow what's on it, or fast to whip it out. It mops up as it goes. T and Whip towel whip it too, unless it's moving. Such a whip ends any hold on the towel, so the pointer moves nothing and costs nothing until it's pressed again, and only another counted move can undo the whip. A refused whip ends nothing. The compiler checks that every control whips by way of the function that ends the hold.

Keys also aim and skim, and `?` lists them. A held key acts once, apart from the six that change the aim, strength and spin. Typing, Tab and the arrows repeat as they do on any page. Flinging, spilling, sponging, slow towing, taking a plate away and writing need a pointer.

### On a break

On a break is free play, where you can also fling plates by hand, spill water, oil and sauce, and sponge them up. Add plate and Take away work only there.

- **Proved:** Every ticket and break begins with at most twelve plates. Add plate adds one just when fewer than twelve are out, whole or broken, and a spot is found. That spot is clear of plates, pots and spilled food. That it does find a spot, and puts the plate there, is only tested.
- **Proved:** A press with Take away finds each plate whose center, or the middle of whose shards, is within 11 cm. If there's none, nothing changes, and it's refused only if one of them is moving. Otherwise it takes just one, which is at rest: a whole one before shards, and newer shards before older. That shards are numbered in the order that they fell is only tested.
- **Proved:** The taken plate is gone from the kitchen, every other plate keeps its place and motion, and the pots, the towel and the streaks are unchanged.

Take away acts once, as the pointer goes down, and chooses no plate. A moving plate shields any shards under it, and the line of help says why it stays. A plate that has stopped can be taken while other plates or its own food still move. Its peas stay just where they were, and the sponge doesn't lift them. The rest of its food goes with it, and all other food stays. Add plate's dishes keep their turns of peas, custard and ravioli, whichever plates were taken.

### Tickets

- **Proved:** A ticket is lost just when a plate has broken. Otherwise it's served just when the plates, the towel, the food and the sauce have all stopped, and each lamp's ring holds a plate with no part outside it or over the towel. Rounding may decide the last hundredth of a millimeter. Every ticket has a ring, and no two rings overlap.
- **Proved:** A served ticket earns one star, a second just when no food or sauce has left its plate, and a third just when the moves are within par. Where there's no par yet, the third goes just to a try that spilled nothing.

Nothing can be moved after the verdict, and the browser keeps your best stars. Each of the eight tickets can be done for three stars, and one more move costs a star.

On a break and on Dry run, the dots run to where the plate will stop. Elsewhere they cover the first two fifths of the time until every plate has stopped, less any that fall in the last quarter of the distance that the aimed plate travels.

An empty ring is dashed, and a filled one is green and unbroken. Its line is dark on pale, so some part of it has a contrast of at least 3 to 1 with whatever it lies on.

### Counting moves

A skim is one move, and so is a whip by key or button. A drag of the towel is one move once the pointer is 0.8 cm from where it was pressed, and that move begins at the press. Holding, pausing and letting go are free. Distances are on the counter, and time is real time, even in slow motion.

- A drag starts again, for another move, when it has been still for half a second and then gets more than 3 cm from where it paused. The new move begins at that spot, which further pauses within the 3 cm don't shift. Still means that the browser reports no change of place at all.
- A drag turns back, for another move, when it's more than 20 cm nearer to where this move began than it was at its farthest. The new move begins at that farthest spot.
- A movement that does both counts once, as starting again. That holds even if it turns back just before it has gone the 3 cm, unless it pauses in between.
- **Proved:** A drag that gets its 0.8 cm, always moves on within half a second and never comes more than 20 cm back toward the press is exactly one move. A pointer that stays where it is costs nothing. Starting again and turning back are only tested, against a plain model.

### Phones and scrolling

At any size, a press lands on the spot that's drawn under it. The counter stands upright in a tall window. In one that's 560 to 1000 pixels wide and at most 500 high, the sliders and tools stand beside it. The writing tools are beside it either way.

Any window from 667 by 375 to 932 by 430 shows the whole counter and its floor, the line of help with its count of moves, Spin, Start over and any slip, without scrolling. The steel is at least 400 pixels long, only the slip covers it, and text is no smaller than on an upright phone. A finger beside the counter scrolls to the other controls, and the page never scrolls sideways.

Whenever another ticket begins, the page goes to its top, with that ticket's whole tab showing on the rail. When the window's width or your special's title changes, the rail alone brings the tab back into sight. Start over and Try again scroll nothing.

## Your own ticket

### Writing it

Choose My special on the rail, choose a tool, and press the counter, or drag for a streak or Move. The change is made where you let go, at whole centimeters, and Escape calls it off. Nothing slides, spills or gets mopped while you write.

- **Proved:** Every layout, whether written, saved or linked, has up to twelve plates, four lamps, four pots, one towel and 24 straight streaks. Each plate, pot, ring and towel lies wholly on the steel, and may touch its edge. A streak's ends are on the steel. Plates and pots don't touch each other, nor do rings, and a pot touches no ring and no towel. Anything else may overlap, since a new thing is refused just when it would break one of these rules. For a saved layout, they're checked on every read.
- **Proved:** Remove takes just one thing that's at the spot: a plate, pot, towel, lamp or streak, in that order, and the newest of its kind. Whether a thing is at a spot is only tested.

The line of help says why a change was refused. A streak whose ends are the same is a round puddle. Move picks as Remove does, but leaves streaks alone, and a moved plate keeps its age.

Undo takes back up to a thousand changes to the layout, and never the title. Clear is one change, and whatever leaves the layout as it was is none. The browser keeps the layout, title, par and stars, and its tabs share them. A save in another tab empties Undo in this one, and ends a try here if it changed the layout.

The title is one line of 1 to 24 characters, counted as a reader would, so a flag is one. To fit in a link, it's also limited to 960 bytes. The rail cuts short a title that's too long for it. It shows one of only white space, zero-width spaces or joiners as "Untitled", though that's saved and linked as typed.

### Cooking it

Cook it plays the layout like any other ticket, and aims the oldest plate first. Edit goes back to the layout as written. So does choosing My special on the rail, but only from another ticket, since pressing the tab that's already chosen does nothing.

- **Proved:** Cooking is refused if there's no lamp, or there are fewer plates than lamps. A cooked ticket has as many plates as were written, and no more plates or pots than the proofs about energy cover.
- **Proved:** A served try with nothing spilled sets the par if there's none, and lowers it if it took fewer moves. No other try changes it, and a try on a layout that has since been changed counts for nothing.
- **Proved:** A change that alters the layout wipes the par and the stars, and one that's refused or alters nothing keeps both.

It's only tested that cooking is also refused if the ticket would be served without a move, that each thing is set up where it was written, and that Undo brings back the par and the stars.

### Sending it

Once there's a par, Copy link copies a link and shows it. The whole ticket is after the link's `#`, so no server sees it.

- **Proved:** Any ticket that can be cooked reads back from its link with the same title, par and things, in the same order. That text is at most 1,620 characters, which leaves the site's address the rest of 2,000.

Opening a link starts its ticket, as one more on the rail, until another link takes its place. It can't be edited, its par is fixed, and it leaves your own special and stars alone. The browser keeps its best stars, and one with another title, par or layout is another ticket. The same skims end the same way at any frame rate, if each is taken once everything has stopped.

Each link is checked as it's opened: it has to be the very text that its ticket would be written as, and that ticket has to be one that can be cooked. Any other link opens On a break, and says so. A par of 1 or more is taken on trust, so nothing checks that the ticket can be served.

After the `#` comes `PAR.THINGS.TITLE.CHECKSUM`. The title's UTF-8 and the things' bytes are in unpadded base64url. Each thing, from the oldest, has five bytes: what it is, and two spots' x and y. All but a streak give their center twice. From 0, the things are peas, custard, ravioli, pot, towel, lamp, water, oil and sauce. The checksum is the CRC-32 of all that's before its dot, in decimal, so it catches damage and not forgery.

## Known limits

- Add plate goes dead, with no word why, when peas leave it no spot. With twelve out, that takes about 35 swaps of one plate for another. It works again once a plate shoves the peas aside, or you start over.
- The refusal to take a moving plate stays in the line of help after Start over.
- One Undo too many loses a special's par and stars, since there's no Redo.
- In forced colors, such as Windows' high contrast, the Sound button, the gauges' bars and the chosen tool's name can't be seen.
- A saved special that can't be read gives bare steel, with no warning.
- A wedged plate can shift by a centimeter or so after it has stopped. The dots don't foresee that shift, or count it in the plate's distance.
- A title of invisible characters, such as direction marks or soft hyphens, can leave a tab with no name.

## The code

| In site/src | What's there |
|-|-|
| rules/ | This has the physics and the tickets, with no vars or views. Start at friction.stet, grip.stet and kitchen.stet. |
| rules/special/ | These are the rules of written tickets. Start at layout.stet and link.stet. |
| rules/proofs/ | These are the lemmas behind the claims. solver.stet argues why friction slows a plate. |
| state/ | This has the clock, the pointer, the keys, sound, links and all that's saved. |
| picture/ | This draws the SVG. |
| panels/ | This draws the stage and the controls around it. |

Tests sit beside what they test. Those of the page share helpers.tests and phone_helpers.tests, and those of the rules share rules/helpers.tests.

The page uses Stet's look, icons, tabs, dialog and shortcuts, and extra/undo for writing. It leaves out toasts, since a ticket's result has to stay until it's answered, and a refusal mustn't cover the counter or the tools on a phone. It leaves out tooltips, since the line of help explains each tool on a touch screen too. Play has no Undo, since a try is short and a ticket counts every move.
