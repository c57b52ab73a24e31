# Plates Along the Pass

Skim spinning dinner plates across a steel counter, where wet and oily streaks bend their paths and the food slides behind. It's a web page of HTML and SVG, written in Stet. Stet's pages are experimental, and this one has been tried only in Chromium.

    stet run --watch    # serves it at http://127.0.0.1:8080, with Node 22.15 or later
    stet test           # runs the tests, some of them in Chromium
    stet prove          # proves the claims
    stet release        # writes the site to site/dist

## Using it

- **Pull a plate back and let go.** Set its spin with the slider, or with the wheel during a pull. The dots show where it will go. Escape calls a pull off.
- **Drag the towel** slowly to tow what's on it, or fast to whip it out. It mops up as it goes.
- **On a break** is free play. You can also fling plates by hand, spill water, oil and sauce, sponge them up, and bring out as many as twelve plates.
- **The other eight tickets** are challenges: stop a plate wholly inside each lamp's ring, and off the towel. There's a second star for spilling nothing, and a third for keeping to par. A skim or a pull of the towel is a move, and a broken plate ends the try. After the first ticket, the dots show only part of the path. The browser keeps your stars.
- **The panels** show the friction at each point of the chosen plate's foot, each food's jolt against its grip, and where the peas are. Slow motion makes them easier to follow.
- **Keys** aim, skim and whip too, and `?` lists them. Flinging, spilling, sponging and slow towing need a pointer. On a phone, the counter stands upright.

A plate that's still moving can't be skimmed again. One whose center passes an open edge falls and breaks.

## The rules that it keeps

**Friction at each point comes from whatever is on the counter there.**
- Proved: each of the foot's 24 points is given the towel if that's under it, and otherwise whatever the spills have at that spot.
- Only tested: looking up the spills, where sauce lies on oil and oil on water, and the forces that follow. Those are compared with textbook distances and with a plain sum of each point's drag. A test also checks that the outlines match what a plate feels, at the points of the spills' grid. The picture then rounds those outlines a little.

**On a still surface, friction never adds energy.**
- For a plate, this is checked on every call: if the solver's answer had more energy, the plate would keep the motion that it had. It's proved that, with that check, friction can't raise a plate's energy while the towel is still. That the solver takes energy away without the check is only tested, on generated patchworks of surfaces.
- Proved, with no such check: friction never speeds up loose food on still ground or on the floor.
- Only tested: collisions add no energy to the plates either.

**Food slips only when the plate's jolt exceeds its grip.**
- Proved: in every step, solid food that's sitting on a whole plate stays exactly where it is on it, unless the jolt at that spot is more than its grip. Not even another pea can dislodge it. The same is proved for one step of a dab of sauce. It's also proved that the grip lets go whenever the jolt is greater, and a plate's jolt is proved to be worked out from that step's real change in the plate's motion.
- Only tested: the formula for the jolt, against a spot's measured acceleration, and how food moves once it's slipping. Food that has begun to slip goes on until it comes to rest. A custard's lean isn't a slip, since its base stays put.

**Once the plates and the towel have stopped, everything is at rest within five seconds.** Then every gauge says "holding", and the ticket is served or the dots come back. A plate that's in the hand hasn't stopped.
- Food in a heap can creep too slowly to see. So once it has slipped for 1.5 seconds on a still plate, it stalls at a speed that starts from nothing and grows by 2.5 mm/s each second, if its grip can hold it there. Anything faster rolls on, and a ticket waits for it.
- Only tested: the five seconds, and that nothing on a plate is stopped at 5 mm/s or more. The tests draw moves on every ticket and in free play, and thousands of heaps of peas.

**Every pea remains on a plate, the counter or the floor.**
- Proved: no step makes or loses a pea, and nor does adding a plate lose one. Each is inside the rim of a whole plate, within the counter's edges, or on the floor inside the room. The three counts add up to the number of peas. Starting over lays out a new kitchen.
- Only tested: that the page shows those counts and draws each pea.

It's also proved that smearing neither makes nor loses liquid, and that no ticket is served with a plate that's broken or moving. Tests show that each ticket can be done for three stars, and that the forecast is exactly what then happens. The sounds have been tested only by which notes are asked for.

## Where it departs from a real kitchen

Plain sliding friction turns a plate that's half in a puddle, but barely bends its path. So two more effects act at each point of the foot, and both only take energy away. A puddle pushes back on the edge that plows into it, and a skimming plate puts more weight on its trailing edge, so that it curls like a curling stone. Friction is also lower than life, and food is too light to affect a plate.

## The code

| In site/src | |
|-|-|
| rules/ | The physics and the tickets, with no vars or views. Start at friction.stet, grip.stet and kitchen.stet |
| state/ | The clock, the pointer, the keys, sound and saved stars |
| picture/ | The SVG drawings |
| panels/ | The stage and the controls around it |

The page uses Stet's look, icons, tabs, dialog and shortcuts. It leaves out toasts, since a ticket's result has to stay until it's answered, and tooltips, since the line under the counter explains each tool on a touch screen too. It leaves out extra/undo, since a try is short and a ticket counts every move.
