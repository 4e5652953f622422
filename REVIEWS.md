# Reviews

## 2027-01-08, at 27fd499

### Bugs, worst first

**1. Escape, the pause key, closes a changeover, makes its share final and starts the next shift.**
- Input: on day 2, bring a 1.3 kg trout home at dawn, and press Escape once the changeover is open.
  A player who reaches for the pause just as the bird lands does this too.
- Right: the changeover stays, or at least no share is made final and no clock starts. README.md says
  "Escape pauses, M mutes, and Enter goes on from a changeover", and said that no flying key closes
  the side view. At a day's summary, Escape goes to the title and loses nothing.
- Seen: the side view is gone for good, the share is saved at whatever the slider showed, and the
  morning's shift is running, with no pause. Left alone for 66 s, it ended with "The chicks are lost
  to the cold", and that was saved too. The test "…and no flying key closes it" tries X and M, but
  not Escape.

**2. A double click on "Fly as Isla" or "Fly on" sends the bird into a dive.**
- Input: in a window of 1200 × 660, double-click "Fly as Isla" at a changeover, or "Fly on" in the
  pause. A double tap on "Fly as Isla" at 390 × 664 does the same.
- Right: the shift starts or goes on, as after one click. The player never chose a place to dive at.
  A double click on "See the season" is taken as one click, even where "Fly another season" then
  appears under the pointer.
- Seen: the bird has already folded, and the prompt says "Feet forward!". After "Fly as Isla", the
  shift opens with a "Belly flop", which uses up the mate's time.

### For the owner to decide

- **With two fish in reach, a strike doesn't take the nearer.** A perch lay stunned at 20.0 m and a
  pike at 20.4 m. Talons that closed 1 cm from the middle of the pike came up with the 0.6 kg perch.
  No rule says which is taken. Stunned fish all lie at one depth, so they can overlap.
- **A strike 1 m to the side of a stunned trout is told "Aim a little ahead of a swimming fish."**
  A stunned fish doesn't swim.
- **A changeover with many dives can open without showing which dive it is.** At 390 × 750 with 15
  dives, it shows dive 15, under tabs that show dives 1 to 5 with none marked.

### What was tried, and held

- 120 seasons of random play through the rules, with about 16,000 dives at swimming, falling and
  stunned fish. Nothing panicked, every shift had as many records as fish that were caught, and each
  season read back the same at every changeover and summary.
- In Chromium: a second tab that flies two shifts while the first is frozen, or is in the
  back/forward cache. Both times the first came back at the title, with the newer season.
- A browser that can't save says so, and "Carry on" still returns to the unsaved summary.
- Double clicks on "See the day's catch" and "See the season" in seven window sizes, the keys after
  "Drop it", and a hold that's let go over the Pause button.
- Where fish appear in the afternoon's waves, from low and far off, and the side views of a shift in
  which one trout is caught 15 times.

Not tried: any browser but Chromium, a real phone, and the sound.
