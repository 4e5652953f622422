# Reviews

The six numbered bugs below have since been fixed. README.md says what holds today.

## 2027-01-08, at 27fd499

### Bugs, worst first

**1. Escape, the pause key, closes a changeover, makes its share final and starts the next shift.**
- Input: on day 2, bring a 1.3 kg trout home at dawn, and press Escape once the changeover is open.
  A player who reaches for the pause just as the bird lands does this too.
- Right: the changeover stays, or at least no share is made final and no clock starts. README.md says
  "Escape pauses, M mutes, and Enter goes on from a changeover", and said that no flying key closes
  the side view. At a day's summary, Escape goes to the title and loses nothing.
- Seen: the side view is gone for good, the share is saved at whatever the slider showed, and the
  morning's shift is running, with no pause. Left alone for 66 s, it ended with "The chicks are lost
  to the cold", and that was saved too. The test "…and no flying key closes it" tries X and M, but
  not Escape.

**2. A double click on "Fly as Isla" or "Fly on" sends the bird into a dive.**
- Input: in a window of 1200 × 660, double-click "Fly as Isla" at a changeover, or "Fly on" in the
  pause. A double tap on "Fly as Isla" at 390 × 664 does the same.
- Right: the shift starts or goes on, as after one click. The player never chose a place to dive at.
  A double click on "See the season" is taken as one click, even where "Fly another season" then
  appears under the pointer.
- Seen: the bird has already folded, and the prompt says "Feet forward!". After "Fly as Isla", the
  shift opens with a "Belly flop", which uses up the mate's time.

### For the owner to decide

- **With two fish in reach, a strike doesn't take the nearer.** A perch lay stunned at 20.0 m and a
  pike at 20.4 m. Talons that closed 1 cm from the middle of the pike came up with the 0.6 kg perch.
  No rule says which is taken. Stunned fish all lie at one depth, so they can overlap.
- **A strike 1 m to the side of a stunned trout is told "Aim a little ahead of a swimming fish."**
  A stunned fish doesn't swim.
- **A changeover with many dives can open without showing which dive it is.** At 390 × 750 with 15
  dives, it shows dive 15, under tabs that show dives 1 to 5 with none marked.

### What was tried, and held

- 120 seasons of random play through the rules, with about 16,000 dives at swimming, falling and
  stunned fish. Nothing panicked, every shift had as many records as fish that were caught, and each
  season read back the same at every changeover and summary.
- In Chromium: a second tab that flies two shifts while the first is frozen, or is in the
  back/forward cache. Both times the first came back at the title, with the newer season.
- A browser that can't save says so, and "Carry on" still returns to the unsaved summary.
- Double clicks on "See the day's catch" and "See the season" in seven window sizes, the keys after
  "Drop it", and a hold that's let go over the Pause button.
- Where fish appear in the afternoon's waves, from low and far off, and the side views of a shift in
  which one trout is caught 15 times.

Not tried: any browser but Chromium, a real phone, and the sound.

## 2027-01-08, a second look, at 7ecb6e7

The code hasn't changed since the review above, so its two bugs are still open. The four below were
seen in Chromium.

### Bugs, worst first

**1. With "Time feet and strike for me" on, the bird can reach a fish and never strike.**
- Input: open `/?lake=7` at 1200 × 660, turn the switch on, and take the dawn shift. Hold the sky at
  pixel (576, 354) for 3 s, which leaves the bird 6 m out and 2 m up. Then click (828, 505), where
  the first perch really is, and press nothing more.
- Right: the perch is caught. README.md says that the switch "times the feet and the strike for
  you". The talons came within reach, and the same dive with a press of Space near its end catches
  the perch.
- Seen: the talons stop 3 cm above the mark and never close. The player is told "No strike. You got
  deep enough, but never closed your talons." Played through the rules, 73 of 746 dives from 2 m up,
  each aimed at a fish's true place, had that fish in reach and ended this way. That's about the
  height at which the bird levels off after a miss. From heights of 2 to 5.3 m, it was 13 of 748.

**2. On a narrow phone, the gauges cover the sky and the bird, and Pause is where the player steers.**
- Input: at 375 × 553, with touch, catch a perch on day 2. Or at 390 × 664, fly 11 m from the nest.
- Right: the bird and its fish can be seen, since the fish's thrashing has to be watched. The
  buttons stay in one place, clear of where the prompt says to press.
- Seen: Mute and Pause drop to a row of their own on the left, and push the gauges down by 67 px.
  At 375 × 553 the gauges then reach down to 331 px and the water starts at 356 px, so the laden
  bird is a dim shape behind them. The prompt says "Hold the sky, up and to the left", and a tap
  there, at (85, 115), pauses the game. At 390 × 664 the layout jumps to this in mid-flight, when
  the distance to the nest gets its second digit. It's like this from the start at 360 × 640, and
  didn't happen at 412 × 780. The exact widths will depend on the font. The phone tests check that
  the gauges are within the window's width, which they are.

**3. Enter, held or pressed twice on "Carry on", skips the changeover and makes its share final.**
- Input: on day 2, reload at dawn's changeover with a 1.3 kg trout still to share. At the title,
  hold Enter until it repeats, or press it twice.
- Right: the changeover stays open. README.md says that "Carry on" returns to it, and the player
  hasn't seen it yet.
- Seen: the morning's shift is running, and all 1,300 g have gone to the chicks, so the mate sits
  for the least time. That's saved, and the side view can't be got back.

**4. Enter stops going on from a changeover once the player has looked through the side view.**
- Input: at a changeover, click "Whole lake" or the picture, and press Enter.
- Right: the next shift starts. README.md says "Enter goes on from a changeover".
- Seen: nothing happens. The button still works.

### For the owner to decide

- **On a phone on its side, "Drop it" lies in the sky between the bird and the nest.** At 750 × 340,
  a press of 0.4 s at (195, 120), "up and to the left" as the prompt says, dropped the fish. The
  gauges cover the nest there too.
- **"Drop it" and Pause ignore a second finger** while the first holds the sky.
- **With the switch on, "Fell short" advises "swing your feet later"**, which the player can't do.
- **A dive at a falling fish can be told "There was no fish near your mark".** That happens if the
  bird folds within about 0.2 s of the drop and gets there first, or if the fish comes down in the
  shallows. README.md gives "Too late" for a fish that's gone before the dive ends. This one was
  seen through the rules, and not on the page.
- **X and M do nothing on a Russian keyboard layout**, though the flying keys go by their places.
  M also does nothing in the pause, which lists it.
- **While the pointer rests on Pause, the first Escape only closes the tooltip** that names that key.

### What was tried, and held

- 3,000 assisted dives through the rules, at every hour, at images and at true places, and 72 dives
  just after a drop. Nothing panicked.
- Four changeovers with delivered and dropped fish, saved by the game as it was at 9d3c508, before
  the second chance. Each carried on with the right records and needs.
- Damaged settings beside a good season, storage that the browser blocks, a paused tab whose season
  another tab discards, and six odd values of `?lake=`.
- The share by mouse and by arrows, a double click on Pause, and Escape pressed over and over.
- Sounds are started during a shift, and none are in a pause or when muted. Nobody listened to them.
- A shift of 65 dives, whose changeover opens in a quarter of a second, and a day of four
  crowded shifts, which doesn't slow the fifth. The changeover at 568 × 320, and the season's end
  at 320 × 568.

Not tried: any browser but Chromium, a real phone, and a screen reader.
