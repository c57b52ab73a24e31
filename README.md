# Plates Along the Pass

Skim spinning dinner plates across a steel counter, where wet and oily streaks bend their paths and the food slides behind. It's a web page of HTML and SVG, written in Stet. Stet's pages are experimental, and this one has been tried only in Chromium.

    stet run --watch    # serves it at http://127.0.0.1:8080, with Node 22.15 or later
    stet test           # runs the tests, some of them in Chromium
    stet test --scripts # also measures the rings' contrast, with Python 3
    stet prove          # proves the claims
    stet release        # writes the site to site/dist

## Using it

- **Pull a plate back and let go.** Set its spin with the slider, or with the wheel during a pull. The dots show where it will go. Escape calls a pull off, and so does losing the pointer, as to a context menu.
- **Drag the towel** slowly to tow what's on it, or fast to whip it out. It mops up as it goes. T and Whip towel whip it too, unless it's moving. Such a whip ends any hold on the towel, so the pointer moves nothing and costs nothing until it's pressed again. One that's refused ends nothing.
- **On a break** is free play. You can also fling plates by hand, spill water, oil and sauce, sponge them up, and bring out as many as twelve plates, while there's a clear spot for one. Take away gets rid of a plate, whole or broken, and has a section below.
- **The other eight tickets** are challenges: stop a plate wholly inside each lamp's ring, and off the towel. There's a second star for spilling nothing, and a third for keeping to par. A skim or a pull of the towel is a move, and so is starting again or turning back within a pull. A broken plate ends the try. After the first ticket, the dots show only part of the path. The browser keeps your stars.
- **My special,** at the end of the rail, is a ticket that you write, cook to set its par, and share by a link. It has a section below.
- **The panels** show the friction at each point of the chosen plate's foot, each food's jolt against its grip, and where the peas are. Slow motion makes them easier to follow.
- **Keys** aim, skim and whip too, and `?` lists them. A held key acts once, apart from the six that change the aim, strength and spin. Typing, Tab and the arrows on a slider or the rail repeat as they do on any page. Flinging, spilling, sponging and slow towing need a pointer, and so do taking a plate away and writing.
- **On a phone,** the counter stands upright, or has the sliders and tools beside it if the phone is held sideways. The writing tools are beside it either way.
- **Whenever another ticket begins,** however it's reached, the page goes to its top, with that ticket's whole tab showing on the rail. When the window's width or your special's title changes, the rail alone brings the tab back into sight. A title that's too long for the rail is cut short there. Start over and Try again scroll nothing.

Adding a plate leaves the chosen plate chosen. Start over keeps the plate that you last chose if it's in the fresh layout, and otherwise aims the first. A plate that's still moving can't be skimmed again. One whose center passes an open edge falls and breaks.

## Taking a plate away

On a break, choose Take away and press a whole plate, or press within 11 cm of the middle of a broken plate's shards. It no longer counts toward the twelve.
- One press takes one plate, as the pointer goes down, and dragging takes no more. A whole plate goes before shards, and of several shards, those of the plate that broke last.
- A plate that's still moving stays, as do any shards under it, and the line under the counter says why. Other plates may be moving, and so may its own food.
- **Its peas stay behind,** just where they were, since every pea has to remain on a plate, the counter or the floor. The rest of what's on the plate goes with it. The pot, the towel, the streaks and all that has been spilled stay.
- Add plate's dishes keep their turns of peas, custard and ravioli, whichever plates were taken.
- Pressing with Take away chooses no plate. If the chosen one is taken, the oldest whole plate is aimed, if there is one. Start over treats a plate that was taken as it does one that broke, so it's aimed again if it was the last that you chose and is in the fresh layout.

Peas never leave with their plate, or on the sponge. Like any spilled peas, those left behind keep Add plate from using their spot, until a plate shoves them aside or you start over. With twelve out, swapping one plate after another uses up the room after about 35 swaps.

## Writing a ticket, and sending it

**Writing.** Choose a tool, and press the counter, or drag for a streak or Move. The change is made where you let go, and Escape calls it off. A layout has up to twelve plates, four lamps, four pots, one towel and 24 straight streaks, at whole centimeters. Nothing slides, spills or gets mopped meanwhile.
- Each plate, pot, ring and towel lies wholly on the steel, and may touch its edge. A streak's ends are on the steel, and if they're the same it's a round puddle.
- Plates and pots don't touch each other, nor do rings, and a pot touches no ring and no towel. Anything else may overlap.
- A change that breaks a rule or a limit is refused, and the line under the counter says why.
- Remove takes one thing: a plate, pot, towel, lamp or streak, in that order, and the newest streak first. Move picks in the same order, but leaves streaks alone. A plate that's moved keeps its age.
- Undo takes back changes to the layout, up to a thousand, and never the title. There's no Redo. Clear is one change. Whatever leaves the layout as it was, such as a drag that ends where it began, isn't a change.
- The title is one line of 1 to 24 characters, counted as a reader would, so a flag or a family emoji is one. To fit in a link it's also limited to 960 bytes, which is more than any 24 emoji take.
- A title that's nothing but white space is shown on the rail as "Untitled", whether it's yours or a link's, and is still saved and linked as typed. Zero-width spaces and joiners count as white space. Other invisible characters, such as direction marks and soft hyphens, aren't caught, so a title of those still leaves its tab with no name.
- The browser keeps the layout, title, par and stars, and its tabs share them. A save in another tab empties Undo in this one, and ends a try here if it changed the layout.

**Cooking.** Cook it plays the layout as Wet side is played, aiming the oldest plate first. It's refused if there's no lamp, if there are fewer plates than lamps, or if it would be served without a move. Edit goes back to the layout as written, and so does choosing it on the rail. Par is the fewest moves of any try that was served with nothing spilled, including the one just served. With no par, the third star isn't earned. Any change to the layout wipes the par and the stars, and Undo brings them back.

**Sharing.** Once there's a par, Copy link copies a link and shows it. The whole ticket is after the link's `#`, so no server sees it.
- Opening it starts that ticket, as one more on the rail, until another link takes its place. It can't be edited, its par is fixed, and it leaves your own special and stars alone.
- The browser keeps the best stars for each linked ticket. One with another title, par or layout is another ticket.
- A link that's cut short, unreadable, or holds a ticket that couldn't have been written and cooked opens On a break, and says so.
- After the `#` comes `PAR.THINGS.TITLE.CHECKSUM`. The title is UTF-8 in unpadded base64url, and so are the things' bytes, five for each from the oldest: what it is, and two spots' x and y. All but a streak give their center twice. From 0, the things are peas, custard, ravioli, pot, towel, lamp, water, oil and sauce. The checksum is the CRC-32 of all that's before its dot, in decimal. It catches damage, and not forgery.
- **A link's par is taken on trust,** if it's 1 or more. Nothing checks that the ticket can be served in that many moves, or at all.

## The rules that it keeps

The proofs are about the rules alone. What the page draws and keeps, and how its controls call the rules, are only tested.

**Friction at each point comes from whatever is on the counter there.**
- Proved: each of the 24 points of a plate's foot feels the towel and its motion, if that's under it. Otherwise it feels the topmost liquid there, or else steel. Sauce lies on oil, and oil on water. Spills are kept as depths on a grid, and the four nearest depths decide whether a spot is wet, though rounding may decide a puddle's very edge.
- Proved: a point that overhangs the counter feels what's on the edge nearest to it, and never a surface beyond the edge.
- Proved: a plate's friction is worked out from those points, whether or not it's in the hand. At up to 64 m/s, the most that a point can drag is its own surface's friction times the weight that it bears. That weight is proved only to lie between about a tenth of an even share and twice it.
- Only tested: that a spill is where it was poured, the surfaces' numbers, and the size and direction of the forces. Those are compared with textbook distances, and with a plain model that shares no code. So is the friction on loose food. A test also checks that the outlines match what a plate feels, at the points of the grid. The picture then rounds those outlines a little.

**On a still surface, friction never adds energy.**
- Proved, rounding and all: while the towel is still, each step of friction stops a plate that's left to itself, or takes some of its energy. The loss that's proved is far below the real one, so how fast a plate slows, and that it isn't stopped short, are only tested.
- Proved: over a whole step with the towel still and no hand on any plate, friction, hits and falls together add no energy to the plates. Rounding is allowed under a millionth of a joule a step.
- Those two proofs hold up to the energy of one plate at 44 m/s, and the second for up to twelve plates and four pots. That play stays within those limits is only tested. Above that energy, the rule for friction is checked on every call, and a plate that would gain energy keeps the motion that it had.
- Proved: in no step does food on the floor speed up, and the counter's friction never speeds up loose food on still ground. It's only tested that food gains no speed by bouncing off something still.

**Food slips only when the plate's jolt exceeds its grip.**
- Proved: in every step, solid food or sauce that's sitting on a whole plate stays exactly where it is on it, unless the jolt at that spot is more than its grip. Not even another pea can dislodge it. Whenever the jolt is greater, it lets go. The jolt is worked out from the plate's spin and that step's real change in its motion. A plate that glides evenly, with no spin, has none.
- Proved: what's slipping takes hold again only in a step when its grip can bear the jolt, and it has stopped dead or stalled. Only solid food stalls, as the next rule says. Solid food that has stopped or stalled does take hold, if its grip can also bear the push of the rim and its neighbors.
- Only tested: the grips' numbers, the gauges, how food moves once it's slipping, and that the jolt matches a spot's real acceleration, as measured from the plate's path. A custard's lean isn't a slip, since its base stays put.

**Once the plates and the towel have stopped, everything is at rest within five seconds.** Then every gauge says "holding", and the ticket is served or the dots come back. A plate that's in the hand hasn't stopped.
- Food in a heap can creep too slowly to see. So once it has slipped for 1.5 seconds on a still plate, it stalls if it's slow enough and its grip can hold it there. The speed that counts as slow enough starts from nothing, and grows by 2.5 mm/s each second.
- Proved, for any wait of up to an hour: food stalls just as that says. Anything faster rolls on, and a ticket waits for it.
- Only tested: the five seconds, and that nothing on a plate is stopped at 5 mm/s or more. The tests draw moves on every ticket, on random written layouts and in free play, and thousands of heaps of peas.

**Every pea remains on a plate, the counter or the floor.**
- Proved: no step makes or loses a pea, and nor does taking a plate away. Adding a plate loses none. Each is inside the rim of a whole plate, within the counter's edges, or on the floor inside the room. After a step, each whole plate's center is on the counter. The counts of peas on plates, the counter and the floor are right, and add up to all of them. Start over begins again with fresh peas.
- Proved: the spot that's found for a new plate is clear of plates, pots and spilled food.
- Only tested: that Add plate does find such a spot and put the plate there, and that a taken plate's peas are left just where they were.

**There are never more than twelve plates out, and taking one away disturbs no other.**
- Proved: every ticket and break begins with at most twelve. Add plate brings out one more just when fewer than twelve are out, whole or broken, and a spot is found. Other plates and spilled food can leave it with no spot before there are twelve.
- Proved: a press with Take away finds each plate whose center, or the middle of whose shards, is within 11 cm. If there's none, nothing changes. It's refused only if one of them is moving. Otherwise it takes just one of them, which is at rest: a whole one before shards, and newer shards before older. That shards are numbered in the order that they fell is only tested.
- Proved: every other plate keeps its place and motion, and the pots, the towel and the streaks are unchanged. The kitchen no longer has the plate, so there's nothing to bump into.
- Only tested: that the other plates keep their food, the dishes' turns, which plate is aimed, and that the tool works only on a break and once a press.

**One straight, unbroken drag of the towel is one move, and starting again or turning back is another.** The first move is counted once the pointer is 0.8 cm from where it was pressed, and begins at the press. Holding the towel before that is free, and so are a pause alone and letting go. Distances are on the counter, and time is real time, in slow motion too.
- It starts again when it has been still for half a second, and then gets more than 3 cm from the spot where it paused. The new move begins at that spot, which further pauses within the 3 cm don't shift. Still means that the browser reports no change of place at all, so the slowest crawl isn't a pause unless half a second passes between its steps.
- It turns back when it's more than 20 cm nearer to where this move began than it was at its farthest. The new move begins at that farthest spot.
- A movement that does both counts once, as starting again. That holds even if it turns back just before it has gone the 3 cm, so long as it doesn't pause in between.
- Proved: a drag of any length or speed that gets 0.8 cm from its press is exactly one move, if it always moves on within half a second and never comes more than 20 cm back toward the press. A pointer that stays where it is costs nothing.
- Only tested: the moves for starting again and turning back, which are compared with a plain model all along random drags.

**Within a try, only another counted move can undo a whip.**
- Only tested: that a whip by key or button ends each kind of hold on the towel, and that each key but those six acts once when it's held. The compiler checks that every control whips by way of the one function that ends the hold.

**Where the landing is hidden, the dots never show the last quarter of the path.** That's every ticket but On a break and Dry run. The dots cover the first two fifths of the time until every plate has stopped, less any in the last quarter of the distance that the aimed plate's center travels before it finally stops or falls. A wedged plate's last shift isn't counted in that distance, which can only hide more.
- Only tested: the dots are compared with the plate's real track, for random skims on every ticket and on random written layouts.

**A ticket is served when each ring holds a plate and everything has stopped.**
- Proved: it's lost just when a plate has broken. Otherwise it's served just when the plates, the towel, the food and the sauce have all stopped, and each ring holds a plate with no part outside it or over the towel. Rounding may decide the last hundredth of a millimeter. Every ticket has a ring, and no two overlap. A written one is judged by the same function.
- Proved: a served ticket earns one star, a second just when no food or sauce has left its plate, and a third just when the moves are within par. Where there's no par yet, the third goes just to a clean try, which sets it.
- Only tested: how the page counts moves, that nothing can be moved after a verdict, and that the best stars are kept. So is the par of each of the eight: it can be done for three stars, and one more move costs a star.

**A lamp's ring is plain to see, whatever it lies on.** Its line is dark on pale, so some part of it has a contrast of at least 3 to 1 with the ground. An empty ring is dashed, and a filled one is green and unbroken.
- Only tested: the contrast, all the way round, in Chromium's own pixels. That's over steel, each liquid, the towel and plates, while writing and in play, on a desk and on a phone either way up.

**Whether written, remembered or linked, no ticket breaks the rules of layout.**
- Proved: every layout keeps the limits, lies on the steel, and has nothing touching that mustn't. A new thing is refused just when it would break one of those rules.
- Checked on every read: a saved layout keeps those rules. One that doesn't gives bare steel, with no warning.
- Proved: Remove takes just one thing, which is of the first kind that's at the spot, and the newest of that kind. Whether a thing is at a spot is only tested, and so are Move and the snapping.
- Proved: cooking is refused if there's no lamp, or there are fewer plates than lamps. A cooked ticket has as many plates as were written, and no more plates or pots than the proofs about energy cover.
- Only tested: the refusal of a ticket that's served already, that each thing is set up where it was written, the sentences, and how a title's characters are counted.

**A written ticket's par and stars last just as long as its layout.**
- Proved: a change that alters the layout wipes both, and one that's refused or alters nothing keeps both. A served try with nothing spilled sets the par if there's none, and lowers it if it took fewer moves. No other try changes it. A try on a layout that has since been changed counts for nothing.
- Only tested: that the page records each served try, Undo, the title, and what the browser keeps.

**A link gives exactly the ticket that its writer cooked, and the same skims end the same way.**
- Proved: any ticket that can be cooked reads back from its link with the same title, par and things, in the same order. That text is at most 1,620 characters, which leaves the site's address the rest of the 2,000.
- Checked on every call: a link is opened only if it's the very text that its ticket would be written as, and that ticket can be cooked.
- Only tested: that a cut or damaged link is refused, that the page copies and opens links, and that the same skims end the same way at any frame rate. That's for skims that are each taken once everything has stopped, since otherwise their timing counts.

**A press lands on the spot that's drawn under it, and a phone held sideways shows all that play needs.** In any window from 667 by 375 to 932 by 430, that's the whole counter and its floor, the line of help with its count of moves, the Spin slider, Start over and any slip, without scrolling. The steel is at least 400 pixels long, only the slip covers it, and text is no smaller than on an upright phone. A finger beside the counter scrolls to the other controls, and the page never scrolls sideways.
- Only tested: all of that, in Chromium, at the corners of the range and at some sizes within it. The sideways layout is used in any window that's 560 to 1000 pixels wide and at most 500 high.
- Only tested: that each ticket begins in sight on a phone, and that its tab stays in sight as the width changes.

It's also proved that smearing neither makes nor loses liquid, and that sauce drips onto the counter only from a whole plate. Where the dots lead is only tested, by checking that a break's first skim ends exactly where they say. A plate that stops wedged in a gap can then shift by a centimeter or so, which they don't foresee. The sounds have been tested only by which notes are asked for.

## Where it departs from a real kitchen

Plain sliding friction turns a plate that's half in a puddle, but barely bends its path. So two more effects act at each point of the foot, and both only take energy away. A puddle pushes back on the edge that plows into it, and a skimming plate puts more weight on its trailing edge, so that it curls like a curling stone. A point of the foot that overhangs keeps its share of the weight, and drags as if it stood on the edge beside it. The towel slides under pots and standing plates. Loose food may come to rest a little way under a plate's rim. Friction is also lower than life, and food is too light to affect a plate.

## The code

| In site/src | |
|-|-|
| rules/ | The physics and the tickets, with no vars or views. Start at friction.stet, grip.stet and kitchen.stet |
| rules/special/ | Written tickets. Start at layout.stet and link.stet |
| rules/proofs/ | The lemmas behind the claims. solver.stet begins with the argument for why friction slows a plate |
| state/ | The clock, the pointer, the keys, sound, saved stars, the player's own ticket and links |
| picture/ | The SVG drawings |
| panels/ | The stage and the controls around it |

The page uses Stet's look, icons, tabs, dialog and shortcuts, and extra/undo for writing. It leaves out toasts, since a ticket's result has to stay until it's answered and a refusal mustn't cover the counter or the tools on a phone, and tooltips, since the line under the counter explains each tool on a touch screen too. Play has no Undo, since a try is short and a ticket counts every move.
