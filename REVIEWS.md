# Reviews

## 2027-01-09, at 0fa6478

**I found no bug that counts.** Spots are in centimeters, and a skim is its aim, strength and spin.

### What I tried
- **The built site, in headless Chromium,** by mouse, keys and touch. That took in presses at nine sizes from 320 by 568 to 2560 by 1440, double taps on Edit, Help opened during a fling, and cases 1 and 4 of the Take away ticket, apart from adding plates.
- **Links and titles:** a byte order mark, a NUL, right-to-left marks, 24 family emoji, typing through an input method, pars around 2^53 and 2^63, broken fragments, and a linked layout with the most of everything. Each opened or was refused as README.md says.
- **Saved work:** Clear and Undo in one tab while another showed a served try, and full storage, which the page warns of.
- **The rules, by tests that I didn't commit:** up to twelve random moves on each of 10,000 written layouts and 2,500 breaks with twelve plates. Everything was at rest within 2.6 seconds of the plates and the towel. No plate rested more than 3 mm inside a pot or another plate, and no food's center more than 2 cm under a rim. No skim or tow got a plate through a gap that's too narrow for it.

### For the owner to decide
I saw each of these. They follow the rules as written, or nearly, but could hurt or puzzle a player. The worst is first.

1. **Add plate can still go dead, and nothing says why.** This is README.md's open question about peas. With twelve out, take the oldest plate and add one, again and again: after the 37th is taken, Add plate stays disabled with eleven out. Adding a plate and taking that one away disables it after 76 rounds with only three out. Take those three too and go on, and it's disabled with none out and 420 peas on the counter. The sponge doesn't lift peas, and Start over wipes the spills, which is what the ticket wanted to avoid. May peas leave with their plate, or be sponged up?
2. **One Undo too many loses the par and stars for good.** Write peas at (30, 50) and a lamp at (150, 38), cook it and skim -8, 64, 6 for par 1 and three stars. Edit, and Undo: the lamp goes, and there's no Redo. Put it back at (150, 38), and there's no par and no stars. Should there be a Redo?
3. **Whipping a towel that's being held gives a free pull back.** On Soft landing, press at (168, 56), move to (160, 56) and hold: 1 move. Press T, and the towel goes to (73, 56): 2 moves. Move the pointer half a centimeter, and the towel flies the 87 cm back, still at 2 moves. Moves are counted by the pointer, so that's within the rule, but a twitch also undoes the player's whip. Should a whip end the drag?
4. **A refusal outlasts Start over.** On a break, press a sliding plate with Take away, and then Start over. Nothing is moving, but the line still says "A plate that's still moving can't be taken away." in place of its help.
5. **A wedged plate shifts after it has stopped,** for as long as any food is settling, so the forecast isn't always exact. Write a custard at (60, 11) and a pot at (100, 32), and skim -5, 97, 25. The forecast ends at (94.8, 11), and the plate at (93.4, 11). I saw this in the rules and not on the page, since a written ticket hides the end of the path. On random breaks the difference stayed under 3 mm.
6. **A saved special that can't be read is replaced by bare steel without a word.** README.md gives the bare steel. I got there only by editing the saved text by hand.

## 2027-01-09, a second review, at b158980

**I found one small bug,** and no lost data or panic. The six questions above are still open, and I didn't try them again.

### What I tried
All of this was on the released site in headless Chromium, except where it says otherwise.
- **The browser's history and storage:** Back and Forward between two links in mid-skim, a cached page and a frozen one while another tab wrote the special, storage that's blocked outright, Copy link over plain HTTP, and 1,004 changes followed by 1,000 Undos. A link that I built from README.md's description matched the page's own.
- **Keys and focus:** keys on a slider, on a button that had just been disabled, after a slip and behind Help, as well as Caps Lock, held keys, and editing in the middle of a title.
- **Speed:** all eight tickets earned three stars on a phone with its processor slowed six times. With twelve plates on a flooded counter, the dots followed the aim within 80 ms. A plate that's held against the pot or the back edge makes no run of clinks.
- **Long sessions:** about 15,000 random presses, drags, keys, links and resizes, by mouse and touch. There was no error, never a thirteenth plate, and the peas that were drawn always matched their counts.
- **The physics, by tests that I didn't commit:** on steel and on each liquid, opposite spins and opposite wet sides give mirrored paths, and water under one side shoulders a plate away, as Help says.

### The bug
1. **The dots can show the whole path on a ticket that should hide its end.** README.md says "After the first ticket, the dots show only part of the path", and Wet side tells the player the same. They should stop short of where the plate will rest.
   - On Two for one, set the skim to 6, 65, 10. The dots run into the ring and end at (95.3, 62.5), and the ravioli then stops at (95.3, 62.6). In the rules, 21 of 786 skims that I tried there had dots to within 1 cm of the stop. I found none on the other six tickets that hide it, trying only their first plates.
   - Write a custard at (30, 42), ravioli at (80, 42), a lamp at (62, 42), and three streaks of oil from x = 90 to 200, at y = 36, 42 and 48. Cook it, and leave the skim at 0, 45, 0. The last dot is at (59.3, 42), which is exactly where the custard stops for three stars.

### For the owner to decide
I saw each of these, and no rule forbids them. The worst is first.

1. **Holding T a little too long whips the towel back.** On Old trick, a tap earns three stars. Hold it for 0.7 seconds, with the keyboard repeating after half a second, and the towel ends back under both plates at "2 moves, par 1". Should a held key whip only once?
2. **On a phone, Next ticket leaves the new ticket out of sight.** At 390 by 800, serve Old trick and go on by Next ticket. The rail still shows On a break to Old trick, with none chosen, and the title of the ticket in play is nowhere in the window. At 667 by 375 that's so from Two for one. The page doesn't scroll back up either, so after using Whip towel upright, the next ticket can begin with its lamp cut off. Should both follow the ticket, as they do for a link?
3. **In forced colors, as with Windows' high contrast, some controls vanish.** With Chromium's light scheme for it, the Sound button and the bars of Jolt against grip can't be seen, and the chosen tool's name is white on cream.
4. **A title can be blank.** A single space is accepted and saved. Should a title need a character that shows?
