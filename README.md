# The Osprey's Shift

A game on a 2D canvas. You fly one osprey over a lake while its mate sits on three eggs. Water bends
the view, so every fish lies deeper than it looks. Catch one, haul it home, and the pair change over.
At each changeover, a side view shows your dives and where the fish really were. A day is five
shifts, from dawn to dusk.

It's written in Stet, whose pages are experimental. It has been tried only in Chromium.

    stet run --watch    # serves it at http://127.0.0.1:8080
    stet prove
    stet test           # the page tests need Chromium

## How to play

| | Mouse or finger | Keyboard |
|-|-|-|
| Fly | Hold the sky | Arrows or WASD |
| Hover and aim | Hold the water, and drag | Hold Space, and use the arrows |
| Fold | Let go | Let go of Space |
| Swing the feet | Press as you reach the gold line | Space |
| Strike | Press as the rings meet | Space |
| Break off a hover | Let go in the sky | X |
| Drop a fish | Drop it | X |

Escape pauses and M mutes. A switch times the feet and the strike for you. An address such as
`/?lake=7` always stocks the lake in the same way. The browser keeps your settings and your best
day, but not a day that's under way.

- From overhead the view lies least, but at noon that's where your shadow falls.
- The feet are a brake, so the earlier you swing them, the shallower you can plunge.
- Foam hides the fish as your head goes under, so you strike at your mark from memory.
- Beating while a fish thrashes loosens your grip, and gliding costs height. A dropped fish is gone.
- The mate sits for 60 seconds at dawn. After that it's 30, and one more for each 100 g that it has
  just brought home. Once it leaves, an egg is lost every 10 seconds.

## The rules, and how they're checked

**A fish's apparent position follows from the bird's viewpoint and the water's surface.**
- Proved: the list that the lake's fish are drawn from has each uncaught fish once, at the place that
  one function gives for an eye, a surface and the fish's true place. An eye that's under water sees
  the true place.
- Only tested: that this function is right. It's compared with answers worked out by hand, and with
  Fermat's principle over generated waves. A fish is deeper than it looks, and in calm water it's
  displaced less as the bird nears overhead. That the canvas paints it there is tested too.

**Fish flee only from a shadow or splash that reaches them.**
- Proved: fish start calm, and as the lake moves on, a calm fish takes flight exactly when the shadow
  or a splash reaches its true place. Starting a splash, closing the talons and recording a catch
  don't frighten any fish by themselves.
- Only tested: where a shadow falls, where splashes start and how they spread, what counts as
  reaching a fish, and how a fish then swims.

**Each caught fish is recorded once, as delivered or dropped.**
- Proved: each fish that's taken from the lake is either in the talons or in the record, just once,
  and no other fish is. No shift ends with a fish still in the talons. As a shift moves on, a fish is
  delivered only at the nest, and letting one go never adds to the score. A changeover neither loses
  a record nor repeats one.
- Only tested: that a fish that's brought home counts as delivered, and the totals and the list that
  the page shows.

It's also proved that no egg chills while the mate is sitting, and that gliding clear of the water
costs no grip. The flight, the controls, the verdicts on dives and the side view are only tested. Of
the sound, tests cover only when some of it is played.

## The code

In site/src, rules/ is the game, and has no vars or views. play/ has the controls, the slow motion
and the coaching, draw/ paints, views/ has the markup, and game.stet holds the state.

The page uses Stet's look, dialog, tabs, tooltips, shortcuts, icons and data table. It leaves out
toasts, since a dive's prompts have to replace each other at once and in one place. The keys that fly
the bird don't go through shortcuts, which hears a press but not a release.
