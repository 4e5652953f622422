# The Osprey's Shift

This is a game for a web browser. You fly one osprey over a lake while its mate sits on three eggs.
Water bends the view, so every fish lies deeper than it looks. Catch one, and haul it home before
your mate has to leave the nest.

Each trip is a *shift*. It ends in a *changeover*, where the pair swap places, and a side view shows
your dives and where the fish really were. A day is five shifts, from dawn to dusk, and a season is
four days. The eggs hatch after the first day. The other three are *feeding days*, on which you try
to feed the chicks well enough to fledge.

## Bring home your first fish

The game is written in Stet, and needs its toolchain. Start it from this folder:

    stet run

1. Open http://127.0.0.1:8080/?lake=7 in a wide window on a desktop.
2. Turn on "Time feet and strike for me". This page calls that *the switch*.
3. Click "Take the dawn shift". If you've played before, click "New season" and "Discard it" instead.
4. Press the mouse on the water, and hold it. The bird hovers, and a gold ring follows the pointer.
   That ring is the *mark*, which is the place that the bird will dive at.
5. Drag the mark under the nose of the fish that's nearest the nest, until it's half as deep again
   as that fish looks. Let go. The bird folds its wings, dives and comes up with a perch.
6. The *prompt* at the foot of the window now says "Haul it home". Hold the mouse on the nest, at the
   top of the pine, until the bird lands there.

The changeover says "Bram brings home a 0.4 kg perch", or a 0.6 kg one, since two perch cross there.
If you miss, the prompt gives a *verdict*, such as "Too shallow", and you can dive again.

## The controls

With the switch off, you also time two presses in each dive. The first swings the feet forward, and
the second is the *strike*, which closes the talons.

| | Mouse or finger | Keyboard |
|-|-|-|
| Fly | Hold the sky | Arrows or WASD |
| Hover and aim | Hold the water, and drag | Hold Space, and use the arrows |
| Fold | Let go | Let go of Space |
| Swing the feet | Press as you reach the gold line | Space |
| Strike | Press as the rings meet | Space |
| Break off a hover | Let go in the sky | X |
| Drop a fish | Press "Drop it" | X |
| Share a fish | Drag the slider | Tab to the slider, and use the arrows |
| Pause | Press the pause button | Escape |
| Mute | Press the speaker button | M |
| Go on from a changeover | Press its button | Enter |

## The rules

### Seeing and diving

- Where a fish appears follows from the bird's eye and the water's surface. An eye that's under water
  sees the true place. From overhead the view lies least, but at noon that's where your shadow falls.
- Fish flee only from a shadow or a splash that reaches them.
- Under water your shadow starts at your talons, and runs down at the slant of the sunlight, to 2.8 m
  below the surface. It reaches nothing that's shallower. You're under water once your talons are
  below the level of still water, whatever the waves are doing. So talons that come down on a fish
  shade it at any hour, and it bolts 0.2 s later.
- A splash carries 3.6 m from a plunge, 6 m from a belly flop and 2.4 m from a dropped fish. A fish
  that falls on a bank, or is let go under water, makes none.
- The feet are a brake, so the earlier you swing them, the shallower you can plunge.
- Foam hides the fish whenever the bird's eye is at the surface, and through the rest of a plunge, so
  you strike at your mark from memory. It clears after a deep strike.
- A strike in a plunge catches a fish if one really is within reach of the talons.
- With the switch on, the bird swings its own feet. It strikes at the mark, or where it stops if it
  can't get that deep.

### The verdicts

Each dive gets the first of these verdicts that fits. "The fish" is the one that the dive was after.

| Verdict | What happened |
|-|-|
| Caught | The talons closed on a fish. |
| Belly flop | The bird hit the water before its feet were forward. |
| No strike | The talons came within reach of the fish and never closed, whatever happened next. |
| Cut short | The last egg or chick was lost during the dive. |
| Empty water | No fish was near the mark, or looked near it. |
| Too late | The fish had been dropped, and was gone before the dive ended. |
| It bolted | The fish had fled from a shadow or a splash. |
| Fell short | The plunge ran out of speed above the fish, which was never in reach. |
| No strike | The talons never closed, in any other plunge. |
| Too shallow | The talons closed above the fish. |
| Too deep | The talons closed below the fish. |
| Wide | The talons closed level with the fish, but to one side. |

Each verdict comes with advice. That for "Fell short" leaves out the feet while the switch is on,
even for a dive that was made without it.

### Hauling a fish home

- Beating your wings while a fish thrashes loosens your grip. Gliding clear of the water costs no
  grip, but it costs height.
- The mate sits for 60 seconds at dawn. After that it's 30, and one more for each 100 g that it has
  just eaten, which on day 1 is all that it brought home. Once it leaves, an egg or a chick is lost
  every 10 seconds, youngest first.
- A shift ends when the bird flies to within 1.2 m of the nest, or when the last egg or chick is lost.
- A fish that reaches the nest is delivered, even if the grip gives out or the last egg or chick is
  lost at that instant. One that's still on its way when the shift ends counts as dropped.
- Each caught fish has just one record, as delivered or dropped, which is made when its fate is
  settled. So one that's dropped, caught again and brought home is listed only as delivered.

### A second chance

- A fish that falls back into the lake lies stunned where it came down, belly up and 0.5 m below the
  level of still water. Nothing frightens it. It fades a little in its last 3 seconds, and is gone 10
  seconds after it came down. Those are the mate's seconds, so a pause stops them.
- Until then you can catch it like any other fish, and you get a fresh grip. If it falls in again, it
  lies there for another 10 seconds.
- A fish that comes down on a bank or less than 3 m from a shore, or is let go under water, is gone at
  once. No dropped fish is there in a later shift.
- A fish is recorded as dropped once it's gone, or if it's still falling or stunned as the shift ends.

### The prompt

The prompt shows the first of these that applies. A *cue* is a prompt that says what to do next.

1. During a dive with the switch on, it says "Diving…".
2. With a fish in the talons, the cue is "It's thrashing!" from the moment that the fish tenses. With
   a limp one it's "Haul it home", or "Land on the nest" less than 3 m from the near shore.
3. In a hover or a dive, the cue is "Aim below it", then "Feet forward!" and then "Strike!".
4. From the mate's last 10 seconds on, it warns that the eggs or the chicks need you.
5. While you fly, it names the stunned fish that has the least time, and counts its seconds. The
   verdict on a miss stays beside it.
6. After a miss, it gives the verdict until 6 seconds after the fold.
7. Otherwise the cue is "Find a fish", or "The lake is empty" if none is swimming, stunned or falling.

### The side view

Every changeover shows a side view, with a tab for each dive and two wide views.

- A dive's own tab shows the fish that it was after, or else the nearest one, as it was when the bird
  folded. A dive that was cut short is shown as far as it got.
- The tab also labels where the fish that it was after had got to when the dive ended. That says "Swam
  to here", or "Lay here" for a dropped fish. A stunned fish is shown belly up. One that was still
  falling at the fold is shown in the air, where nothing bent the view of it.
- "Whole shift" frames all of the dives with their fish. "Whole lake" widens that to take in the other
  fish, as they were at the last dive, or at the end if there was none.
- The wide views draw each fish once, where it was at the fold of the latest dive that was after it or
  nearest to it. Only that dive draws a pale image, with its dashed line, and it has none if it was
  into empty water. Each earlier dive keeps its ray of light, and leaves a hollow ring where the fish
  was at its fold. A dotted line joins a fish's rings to it, in order.
- "Whole shift" also writes each dive's number by its fish or ring, at a clear place if there's one
  near, with a thin line to it.
- Where a meter is less than 16 pixels, there's no room to label both 1 m and 2 m, so only the deeper
  is labeled.

### The season

- Each chick needs 1,000 g on day 2, 1,500 g on day 3 and 2,000 g on day 4. One that's short at the
  end of a day is weak, and needs its shortfall too the next day. If it gets all of that it's well
  again, and if not it's lost. After day 4, the well chicks fledge.
- At a feeding day's changeover, you share the fish in steps of 100 g. The eldest chick eats until its
  need is met, then the next, and the bird eats the rest. At dusk the chicks get all that they can
  eat. What a chick ate stays eaten if it's lost.
- A feeding day's lake is stocked only at dawn, and a fish that's caught is gone until the next. The
  others begin each shift calm, in the middle of their stretch of water.
- An address such as `/?lake=7` always stocks a new season in the same way, and each of its days
  differently.
- Every day ends with its summary, even the last, and the season's end comes after that. It comes
  early if no egg or chick is left.
- The best season is the one with the most fledged, and then the most grams delivered, counting day 1.
  One that ended early counts, and one that was discarded doesn't. Any day can be the best day.

### Saving

- The browser keeps your settings, your bests and the season. "Carry on" returns to the changeover,
  summary or season's end that was open, and starts afresh a shift that was under way. A share that
  wasn't final starts at its most again.
- A saved season that can't be read is dropped by itself. If the browser can't save, the game goes on,
  and a reload returns to the last save.
- The title's "New season" always asks first. "Fly another season", at a season's end, doesn't.
- If two tabs have the same season open, then once one of them saves it, the other goes back to the
  title. So neither can undo a shift that the other has finished.

### Stray presses

A second press is *quick* if it comes less than half a second after the first.

- A changeover stays open, and its share can be changed, until you go on by its button or by a fresh
  press of Enter, wherever the focus is. Escape does nothing there, and nor does a phone's Back.
- A held Enter acts once, on any screen. A quick second Enter doesn't close the changeover that the
  first has opened.
- On a button that starts or resumes flight, a double click or tap counts as one. So the lake ignores
  a quick second press that's within 60 pixels of the first.

### On a phone

A window counts as a phone's if it's at most 700 pixels wide, or at most 480 high.

- The gauges and buttons stay above the top of the sitting bird's head, with every figure shown. A
  bird that flies higher than that can pass behind them. Pause and Mute never move during a shift.
- A dive's close-up would push the nest and the bird up behind the gauges. So it's held back while
  the bird is high, and there's none while the nest is in view.
- A changeover opens with its picture, its selected tab, any slider and its button in sight. The
  findings scroll, and so does a long list of dropped fish.

## Known limits

- Stet's pages are experimental, and the game has been tried only in Chromium. Nobody has tried a real
  phone or a screen reader, or listened to the sound.
- With two fish in reach, a strike takes one of them, which needn't be the nearer.
- A wide strike at a stunned fish is told to aim ahead of a swimming one.
- A dive at a falling fish can be called "Empty water", if the bird gets there first or the fish comes
  down in the shallows.
- Two quick presses of Space on a button that starts flight begin a dive.
- X and M do nothing on a Russian keyboard layout. M does nothing in the pause, which lists it.
- While the pointer rests on Pause, the first Escape only closes its tooltip.
- "Drop it" and Pause ignore a second finger while the first holds the sky.
- On a phone, the side view's label "Nearest fish" can be clipped.
- At 720 × 560, which is just too large to count as a phone, the gauges reach the sitting bird.

## What is proved, and what is only tested

What's *proved* holds for every input. What's *only tested* has been tried on chosen or generated
ones. Any rule that isn't called proved here is at most tested.

    stet prove
    stet test    # The page tests need Chromium.

A proof about painting stops at the call that's given a place to paint at. What that call puts on
the canvas, and whether something then covers it, is only tested, by reading pixels on two lakes.
So is that the page paints the shift that's being played. The proofs take Stet's model of a page
on trust. No rule relies on a check at run time, except that a saved season is checked against the
rules of its types as it's read.

### Where a fish appears

- It's proved that each uncaught or stunned fish is seen once, at the place that one function gives
  for this bird's eye, this hour's waves at this moment, and the fish's true place. During a shift,
  each is painted there, and no fish is painted anywhere else unless it's falling or in the talons.
  The waves that are painted are those same waves. The rule for an eye under water is proved too.
- It's only tested that this function is right. It's compared with answers worked out by hand, and
  with Fermat's principle over generated waves. A fish is deeper than it looks, and in calm water it's
  displaced less as the bird nears overhead. In waves, it's displaced less from overhead than from
  45° or more. Where the eye is on the bird is only tested too, and so is the foam.

### What frightens a fish

- It's proved that fish start calm, and that as a shift moves on, a calm fish that hasn't been caught
  takes flight exactly when this bird's shadow or a splash reaches its true place. A stunned one never
  flees, and none flees from the shadow of a bird that's beneath it. No press of the player's
  frightens a fish or makes a splash by itself.
- It's proved that a splash starts only where a dive's talons meet the water or where a dropped fish
  comes down, with the range that's given above. It spreads from there at a steady speed, and never
  past that range. The shadow and the rings that are painted are the shift's own.
- It's only tested where else a bird's shadow falls, what counts as reaching a fish, and how a fish
  then swims. So is that a dive or a dropped fish splashes just once and at the surface, and that the
  painted shapes start and end where their reach does. They're seen through the surface, as fish are.

### The strike, the grip and the nest

- It's proved that a strike in a plunge catches something exactly when a fish is within reach.
- It's proved that if the game saw the talons come within reach of a dive's fish, and they never
  closed, the verdict is "No strike". That the game does see this is only tested.
- It's proved that with the switch on, no plunge ends with the talons open unless it's cut short, and
  none goes on past the mark or once the bird is spent. That it strikes no sooner, and that the page
  passes the switch on, are only tested.
- It's proved that no egg or chick is lost while the mate is sitting, that a shift ends in just the
  two ways above, and that gliding clear of the water keeps the grip.
- The talons' reach, the flight, the controls, the other verdicts and the first catch above are only
  tested. Of the sound, tests cover only when some of it is played.

### The record of each fish

- It's proved that each fish that's been caught is in just one place: the talons, the air, stunned in
  the lake, or the record. It's in the record at most once, with its own kind and weight, and no other
  fish is. When a shift ends they're all in the record, and no move changes a record that's been made.
- It's proved that a fish that's flown to the nest is recorded as delivered, and no other fish is. One
  that's let go under water is recorded as dropped at once. As a shift moves on, a fish leaves the
  talons short of the nest only if the grip gives out or the last egg or chick is lost.
- It's proved that the running total for a day is the weight of its delivered fish. A changeover
  neither loses a record nor repeats one, and nor does the end of a day. The lists of catches are made
  with one row for each record, with its fate.
- The total in a day's summary is only tested, and so is the season's total, which helps decide the
  best season. So is that a fish can be caught and flown home at every hour, that the catches among
  the dives match the records, and the words and figures that the page shows.

### A stunned fish

- It's proved that a fish that comes down lies stunned, or is gone, at the places and for the time
  that are given above. Its time runs down by just the seconds that the mate's does, and it doesn't
  move. No press changes that, except a strike that takes it.
- It's proved that a fish is caught again only while it has time left, and with a fresh grip. No move
  changes a fish's kind or weight, and no shift starts with a stunned fish.
- It's only tested that a dive can take it, that a pause stops its seconds, and that it's painted
  belly up and fades.

### Which prompt is shown

- It's proved that each of prompts 5, 6 and 7 is chosen exactly when the list above says, and that no
  stunned fish has less time than the one that's named.
- The choice among prompts 1 to 4 is only tested, and so is when the nest needs its warning. So are
  which verdict is given with a prompt, the words and the rounding, and that the page shows them.

### What a side view shows

- It's proved that every dive that's begun is recorded once, by the time that its shift is over. Its
  record has the bird's eye and the fish's true places at the fold, and its own fish's true place at
  the end. Its tab draws that last place, and chooses rightly between "Swam to here" and "Lay here".
- It's proved that both wide views paint every recorded dive, and each of the lake's fish at the place
  that's given above. They paint no other fish but pale images, and no fish has two of those. Where
  each dive's fish was at its fold, they paint either that fish or a ring.
- It's proved that each dive's number is tied to where its fish was at its fold. That the numbers are
  clear of each other and in the frame is only tested.
- It's proved that a tab's legend lists the talons, the ray, the dashed line and the ring, each
  exactly when that tab paints one. That the page shows this legend is only tested.
- It's proved that at most one depth is labeled where there's no room for two.
- It's only tested that each changeover opens with its side view on the screen. So are which fish a
  dive was after or nearest to, which dives have pale images, the dotted lines, the rest of a dive's
  own tab, and the framing, which takes in every ring and the whole of each osprey. The framing is
  tried on generated shifts, at the sizes of a desktop and a phone.

### Meals and chicks

- It's proved that every gram that's delivered on a feeding day is eaten exactly once, by a parent or
  a chick, lost ones included. That holds after each changeover and at each day's end. A dropped fish
  adds nothing, and no chick eats beyond its need. The season's two totals add up to what the feeding
  days delivered.
- It's proved that the chicks get the share, or all that they can eat if that's less, and that none
  gets a bite while an elder one is left hungry. At a day's last meal, a parent eats only once every
  chick is full. How long the bird sits after a changeover is proved too.
- The rules for what a chick needs, and for when it's well, weak, lost to hunger or fledged, are
  proved, and so is the order in which the cold takes them. On a feeding day, the next shift's lake is
  proved to have just the fish that weren't caught, at the same weights.
- It's only tested that those steps add up to a season, which is compared with a plain model over
  generated seasons. So are how soon the cold takes an egg or a chick, the share's steps, that the
  page shows and passes on the share that's chosen, where the fish begin a shift, the stocking, the
  bests, the words, and the pictures of the chicks.

### Reloads, presses and phones

A reload never loses or repeats a finished shift, its records or a meal.

- It's proved that no season is saved with a dive, a catch or a second of a shift that's under way.
  Each day that's over is reported once, in order, and going on never rewrites one.
- It's only tested that the season is saved whenever a shift ends or the player goes on, and that it
  reads back the same. So are the other rules of saving. A day of 205 dives takes 0.5 MB.
- Stray presses are only tested. Each button that leads to another screen gets a held Enter and a
  double click, and a changeover gets other keys with the focus on each of its parts.
- What's in sight on a phone is only tested. The gauges and the changeover are measured on 16 phones
  from 320 × 454 and 568 × 270 upward, in one font, and the close-up on generated dives and sizes.

## The code

`stet run --watch` serves the game, and builds it again as you edit. The code is in site/src.

- rules/ is the game, and has no vars or views. `Shift.advance`, in rules/shift.stet, is one step of a
  shift, and rules/lake.stet lays out the path of a dropped fish.
- play/ has the controls, the slow motion and the camera's framing. `prompt_for`, in play/coach.stet,
  decides which prompt wins.
- draw/ paints, and views/ has the markup. site/styles has a style sheet for each screen.
- game.stet holds the state, and saved.stet keeps it in the browser. A save has the whole of today's
  shifts, so changing a type in rules/ may need `stet accept`.
- second_press.stet tells a fresh press from a held or a quick one.
- Tests are beside their code, except that presses.tests has the stray presses, phones.tests the
  window sizes, and first_catch.tests the example above.
- testing/ has what several test files share. Its pilot flies a shift without a page, and its player
  works the page. The other files have ready-made shifts and seasons, and ranges for generated inputs.

Spec functions, claims and the tests' models spell figures and rules out again on purpose, so that one
slip can't change both them and the code. Don't merge them with what they check.

The page uses Stet's look, dialog, tabs, tooltips, shortcuts, icons and data table. It leaves out
toasts, since a dive's prompts have to replace each other at once and in one place. The keys that
fly the bird don't go through shortcuts, which hears a press but not a release. The share has one
thumb, so it's the browser's own slider.
