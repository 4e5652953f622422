# The Osprey's Shift

A game on a 2D canvas. You fly one osprey over a lake while its mate sits on three eggs. Water bends
the view, so every fish lies deeper than it looks. Catch one, haul it home, and the pair change over.
At each changeover, a side view shows your dives and where the fish really were. A day is five
shifts, from dawn to dusk, and a season is four days. The eggs hatch after the first, and you feed
the chicks through the other three.

It's written in Stet, whose pages are experimental. It has been tried only in Chromium.

    stet run --watch    # serves it at http://127.0.0.1:8080
    stet prove
    stet test           # the page tests need Chromium

## How to play

| | Mouse or finger | Keyboard |
|-|-|-|
| Fly | Hold the sky | Arrows or WASD |
| Hover and aim | Hold the water, and drag | Hold Space, and use the arrows |
| Fold | Let go | Let go of Space |
| Swing the feet | Press as you reach the gold line | Space |
| Strike | Press as the rings meet | Space |
| Break off a hover | Let go in the sky | X |
| Drop a fish | Drop it | X |
| Share a fish | Drag the slider | Tab to the slider, and use the arrows |

Escape pauses, M mutes, and Enter goes on from a changeover. A switch times the feet and the strike
for you. An address such as `/?lake=7` always stocks a new season in the same way, and each of its
days differently.

- From overhead the view lies least, but at noon that's where your shadow falls.
- Under water your shadow starts at your talons, and runs down at the slant of the sunlight, to 2.8 m
  below the surface. It reaches nothing that's shallower. You're under water once your talons are
  below the level of still water, whatever the waves are doing.
- So talons that come down on a fish shade it at any hour, and it bolts 0.2 s later. If they came
  within reach of it and never closed, the verdict is "No strike", whatever happened next. That goes
  for a dive that's then cut short, too.
- The feet are a brake, so the earlier you swing them, the shallower you can plunge.
- With the switch on, the bird strikes at the mark, or where it stops if it can't get that deep. A
  miss there is "Fell short" if the talons stopped above a fish that hadn't bolted and was never in
  reach. Any other is judged like any strike. The advice for "Fell short" leaves out the feet while
  the switch is on, even for a dive that was made without it.
- Foam hides the fish as your head goes under, so you strike at your mark from memory.
- Beating while a fish thrashes loosens your grip, and gliding costs height.
- The mate sits for 60 seconds at dawn. After that it's 30, and one more for each 100 g that it has
  just eaten, which on day 1 is all that it brought home. Once it leaves, an egg or a chick is lost
  every 10 seconds, youngest first.
- A splash carries 3.6 m from a plunge, 6 m from a belly flop and 2.4 m from a dropped fish. A fish
  that falls on a bank, or is let go under water, makes none.
- A fish that reaches the nest is delivered, even if the grip gives out or the last egg or chick
  is lost at that instant. One that's still on its way then counts as dropped.

### Stray presses

A second press is *quick* if it comes less than half a second after the first.

- A changeover stays open, and its share can be changed, until you go on by its button or by a fresh
  press of Enter, wherever the focus is. Escape does nothing there, and nor does a phone's Back.
- A held Enter acts once, on any screen. A quick second Enter doesn't close the changeover that the
  first has opened.
- On a button that starts or resumes flight, a double click or tap counts as one. So the lake ignores
  a quick second press that's within 60 pixels of the first.

### On a phone

A window counts as a phone's if it's at most 700 pixels wide, or at most 480 high.

- The gauges and buttons stay above the top of the sitting bird's head, with every figure shown. A
  bird that flies higher than that can pass behind them. Pause and Mute never move during a shift.
- A dive's close-up would push the nest and the bird up behind the gauges. So it's held back while
  the bird is high, and there's none while the nest is in view.
- A changeover opens with its picture, its marked tab, any slider and its button in sight. The
  findings scroll, and so does a long list of dropped fish.
- A side view that has no room to label both 1 m and 2 m marks only the deeper.

### A second chance

- A fish that falls back into the lake lies stunned where it came down, belly up and 0.5 m below the
  level of still water. Nothing frightens it. It fades a little in its last 3 seconds, and is gone 10
  seconds after it came down. Those are the mate's seconds, so a pause stops them.
- Until then you can catch it like any other fish, and you get a fresh grip. If it falls in again, it
  lies there for another 10 seconds.
- A fish that comes down on a bank or less than 3 m from a shore, or is let go under water, is gone at
  once. None is there in a later shift.
- A fish still has just one record, which is made when its fate is settled. So one that's caught again
  and brought home is delivered, and isn't listed as dropped too. It's recorded as dropped once it's
  gone, or if it's still falling or stunned when the shift ends.
- While you fly with empty talons, the prompt names the stunned fish that has the least time, and
  counts its seconds, unless there's a warning about the nest. The verdict on a miss stays beside it.
- When no fish is swimming, stunned or falling, "The lake is empty" takes the place of "Find a fish".
  The verdict on a miss and a warning about the nest still come first.
- If the fish is gone before the dive ends, the verdict is "Too late", unless it's "Belly flop", "No
  strike" or "Cut short".
- A side view shows a stunned fish belly up. One that was still falling at the fold is shown in the
  air, where nothing bent the view of it. Both are marked "Lay here", in place of "Swam to here".

### The season

- Each chick needs 1,000 g on day 2, 1,500 g on day 3 and 2,000 g on day 4. One that's short at the
  end of a day is weak, and needs its shortfall too the next day. If it gets all of that it's well
  again, and if not it's lost. After day 4, the well chicks fledge.
- At a feeding day's changeover, you share the fish in steps of 100 g. The eldest chick eats until its
  need is met, then the next, and the bird eats the rest. At dusk the chicks get all that they can
  eat. What a chick ate stays eaten if it's lost.
- A feeding day's lake is stocked only at dawn, and a fish that's caught is gone until the next. The
  others begin each shift calm, in the middle of their stretch of water.
- Every day ends with its summary, even the last, and the season's end comes after that. It comes
  early if no egg or chick is left.
- The best season is the one with the most fledged, and then the most grams delivered, counting day 1.
  One that ended early counts, and one that was discarded doesn't. Any day can be the best day.
- The browser keeps your settings, your bests and the season. "Carry on" returns to the changeover,
  summary or season's end that was open, and starts afresh a shift that was under way. A share that
  wasn't final starts at its most again. A saved season that can't be read is dropped by itself.
- The title's "New season" always asks first. "Fly another season", at a season's end, doesn't.
- If two tabs have the same season open, then once one of them saves it, the other goes back to the
  title. So neither can undo a shift that the other has finished.

## The rules, and how they're checked

A proof about painting stops at the call that's given a place to paint at. What that call puts on
the canvas, and whether something then covers it, is only tested, by reading pixels on two lakes.
So is that the page paints the shift that's being played. The proofs take Stet's model of a page
on trust. No rule relies on a check at run time, except that a saved season is checked against the
rules of its types as it's read.

**A fish's apparent position follows from the bird's viewpoint and the water's surface.**
- Proved: each uncaught or stunned fish is seen once, at the place that one function gives for this
  bird's eye, this hour's waves at this moment, and the fish's true place. During a shift, each is
  painted there, and no fish is painted anywhere else unless it's falling or in the talons. The waves
  that are painted are those same waves. An eye that's under water sees the true place.
- Only tested: that this function is right. It's compared with answers worked out by hand, and with
  Fermat's principle over generated waves. A fish is deeper than it looks, and in calm water it's
  displaced less as the bird nears overhead. In waves, it's displaced less from overhead than from
  45° or more. Where the eye is on the bird is only tested too, and so is that foam hides the fish
  during a plunge, and clears after a deep strike. It hides them whenever the eye is at the surface.

**Fish flee only from a shadow or splash that reaches them.**
- Proved: fish start calm, and as a shift moves on, a calm fish that hasn't been caught takes flight
  exactly when this bird's shadow or a splash reaches its true place. A stunned one never flees. No
  press of the player's frightens a fish or makes a splash by itself.
- Proved: a shadow reaches nothing in the water that's above the bird, so no fish there takes flight
  from it.
- Proved: a splash starts only where a dive's talons meet the water or where a dropped fish comes
  down, with the range that's given above. It spreads from there at a steady speed, and never past
  that range. The shadow and the rings that are painted are the shift's own.
- Only tested: where else a bird's shadow falls, what counts as reaching a fish, how a fish then
  swims, that a dive or a dropped fish splashes just once and at the surface, and that the painted
  shapes start and end where their reach does. They're seen through the surface, as the fish are.

**Each caught fish is recorded once, as delivered or dropped.**
- Proved: each fish that's been caught is in just one place: the talons, the air, stunned in the lake,
  or the record. It's in the record at most once, with its own kind and weight, and no other fish is.
  When a shift ends they're all in the record, and no move changes a record that has been made.
- Proved: a fish that's flown to within 1.2 m of the nest is recorded as delivered, and no other fish
  is. One that's let go under water is recorded as dropped at once. As a shift moves on, a fish leaves
  the talons short of the nest only if the grip gives out or the last egg or chick is lost.
- Proved: the running total for a day is the weight of its delivered fish. A changeover neither loses
  a record nor repeats one, and nor does the end of a day. The lists of catches are made with one row
  for each record, with its fate.
- Only tested: the total in a day's summary, and the season's total, which helps decide the best
  season. So is that a fish can be caught and flown home at every hour, that the catches among the
  dives match the records, and the words and figures that the page shows.

**A stunned fish can be caught only during its 10 seconds, and keeps its kind and weight.**
- Proved: a fish that comes down 3 m or more from both shores lies there, 0.5 m deep, with 10 seconds
  left. Any other is gone. Its time runs down by just the seconds that the mate's does, it doesn't
  move, and it's gone as soon as it has none left. No press changes that, except a strike that takes it.
- Proved: a fish that's been caught before is caught again only while it has time left, and with a
  fresh grip. No move changes a fish's kind or weight, and no shift starts with a stunned fish.
- Proved: a fish is chosen for the prompt exactly when one lies stunned, the bird flies with empty
  talons and the nest needs no warning. No other has less time than that one.
- Proved: while the bird flies or surfaces with empty talons and the nest needs no warning, the cue
  is to find a fish if one is swimming, stunned or falling, and that the lake is empty if none is.
  That the page shows the cue, or a verdict or a stunned fish in its place, is only tested.
- Only tested: that a dive can take it, the verdicts on such dives, when the nest needs a warning, the
  prompt's words and rounding, that a pause stops the seconds, and that it's painted belly up and fades.

**A shift in which no fish is dropped plays as it did before there was a second chance.** That's only
tested, on one day, against figures from the game as it was.

**Every changeover shows a side view of the dives, and where the fish really were.** A dive's own tab
shows the fish that it was after, or else the nearest one, as it was when the bird folded. "Whole
shift" frames all of the dives with those fish. "Whole lake" widens that to take in the other fish, as
they were at the last dive, or at the end if there was none. A dive that's cut short by the loss of
the last egg or chick is shown as far as it got.

Those two wide views draw each fish once, where it was at the fold of the latest dive that was after
it or nearest to it. Only that dive draws a pale image, with its dashed line, and it has none if it
was into empty water. Each earlier dive keeps its ray of light, and leaves a hollow ring where the
fish was at its fold. A dotted line joins a fish's rings to it, in order. "Whole shift" also writes
each dive's number by its fish or ring, at a clear place if there's one near, with a thin line to
it.
- Proved: every dive that's begun is recorded once, by the time that its shift is over.
- Proved: a dive's record has the bird's eye and the fish's true places at the fold, and its own
  fish's true place at the end. A dive that was after a fish marks where that fish was when it ended.
- Proved: both wide views paint every recorded dive, and each of the lake's fish at the place that's
  given above. They paint no other fish but pale images, and no fish has two of those. Where each
  dive's fish was at its fold, they paint either that fish or a ring.
- Proved: each dive's number is tied to where its fish was at its fold. That the numbers are clear of
  each other and in the frame is only tested.
- Proved: a tab's legend lists the talons, the ray, the dashed line and the ring, each exactly when
  that tab paints one. That the page shows this legend is only tested.
- Proved: a side view labels at most one depth if a meter is less than 16 pixels.
- Only tested: that each changeover opens with its side view on the screen.
- Only tested: which fish a dive was after or nearest to, which dives have pale images, the dotted
  lines, the rest of a dive's own tab, and the framing, which takes in every ring and the whole of
  each osprey. The framing is tried on generated shifts, at the sizes of a desktop and a phone.

**Every gram that's delivered on a feeding day is eaten exactly once, by a chick or a parent.**
- Proved: after each changeover and at each day's end, the parents and the chicks, lost ones included,
  have eaten just the weight of that day's delivered fish. A dropped fish adds nothing, and no chick
  eats beyond its need. The season's two totals add up to what the feeding days delivered.
- Proved: the chicks get the share, or all that they can eat if that's less, and none gets a bite
  while an elder one is left hungry. At a day's last meal, a parent eats only once every chick is
  full. After a changeover, the bird sits for 30 seconds, and one more for each 100 g that it ate.
- Proved: a chick is well exactly when it has had its whole need, and hunger takes it only if it was
  already weak. It wakes with the day's need and its shortfall. The cold takes the youngest first, and
  just the well chicks of day 4 fledge. On a feeding day, the next shift's lake has just the fish that
  weren't caught, at the same weights.
- Only tested: that those steps add up to a season, which is compared with a plain model over
  generated seasons. So are the 10 seconds in which the cold takes an egg or a chick, the steps of
  100 g, that the page shows and passes on the share that's chosen, where the fish begin a shift, the
  stocking, the bests, the words, and the pictures of the chicks.

**A reload never loses or repeats a finished shift, its records or a meal.**
- Proved: no season is saved with a dive, a catch or a second of a shift that's under way. Each day
  that's over is reported once, in order, and going on never rewrites one.
- Only tested: that the season is saved whenever a shift ends or the player goes on, that it reads
  back the same, and what "Carry on", a damaged save and a second tab do. If the browser can't save,
  the game goes on, and a reload returns to the last save. A day of 205 dives takes 0.5 MB.

**The nest, the grip and the strike.**
- Proved: no egg or chick is lost while the mate is sitting. A shift ends only at the nest, or when the
  last of them is lost. Gliding clear of the water costs no grip.
- Proved: a strike in a plunge catches something exactly when a fish really is within reach of the
  talons. If two are, it takes one of them, which needn't be the nearer.
- Proved: if the game saw the talons come within reach of a dive's fish, and they never closed, the
  verdict is "No strike". That the game does see this is only tested.
- Proved: with the switch on, no plunge ends with the talons open unless it's cut short, and none
  goes on past the mark or once the bird is spent. That it strikes no sooner, the verdict on its miss
  and that the page passes the switch on are only tested.
- Only tested: how far the talons reach, the flight, the controls and the other verdicts. Of the
  sound, tests cover only when some of it is played.

**Stray presses, and what's in sight on a phone.** These are only tested. Each button that leads to
another screen gets a held Enter and a double click, and a changeover gets other keys with the focus
on each of its parts. The gauges and the changeover are measured on 16 phones from 320 × 454 and
568 × 270 upward, in one font, and the close-up on generated dives and sizes.

## The code

In site/src, rules/ is the game, and has no vars or views. play/ has the controls, the slow motion
and the coaching, draw/ paints, views/ has the markup, and game.stet holds the state. saved.stet
keeps it in the browser. A save has the whole of today's shifts, so changing a type in rules/ may need
`stet accept`. second_press.stet tells a fresh press from a held or a quick one.

The page uses Stet's look, dialog, tabs, tooltips, shortcuts, icons and data table. It leaves out
toasts, since a dive's prompts have to replace each other at once and in one place. The keys that
fly the bird don't go through shortcuts, which hears a press but not a release. The share has one
thumb, so it's the browser's own slider.
