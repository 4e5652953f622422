// The fish in the lake, and those that have been taken out of it. Other files can change a Lake
// only through the methods here, so the claims on these cover the whole game.
import json { Json }
import ./drop_rules { has_fallen_or_lain }
import ./fish { Fish, is_same_fish }
import ./frights { Cause, Shadow, Splash, is_reached, splash_speed, spread }
import ./ledger { Catch, Entry, Fate, Ledger }
import ./splash_causes { is_landing_of }
import ./vector { Vector }

// A fish's id is its place in `fish`, which it keeps after it's caught.
pub type Lake {
  pub readonly fish: List<Fish>,
  pub readonly splashes: List<Splash>,
  pub readonly ledger: Ledger,
}
  // The ledger has each caught fish exactly once, unless it has been dropped and isn't gone yet. It
  // has no other fish.
  claim every id: Int {
    @ledger.mentions_of(id) == if 0 <= id < @fish.size and is_in_ledger(@fish[id]) { 1 } else { 0 }
  }
  // These say the same in a way that can be tested, as a saved season is read.
  // allow(slow-guard): a lake has 11 fish.
  claim every id, fish in @fish {
    @ledger.mentions_of(id) == if is_in_ledger(fish) { 1 } else { 0 }
  }
  claim @ledger.entries.all(entry => 0 <= entry.fish.id < @fish.size)
  claim if @ledger.held is some(fish) { 0 <= fish.id < @fish.size }
  // However often a fish is caught, the ledger has it at its own kind and weight.
  claim @ledger.entries.all(entry => entry.fish == catch_of(entry.fish.id, @fish[entry.fish.id]))
  claim if @ledger.held is some(fish) { fish == catch_of(fish.id, @fish[fish.id]) }
  claim every pub method {
    @fish.size == old @fish.size
      and every id, before in old @fish { is_same_fish(before, @fish[id]) }
  }
  // Only a fish that has been caught can be falling or stunned.
  claim every fish in @fish { fish.is_caught or fish.plight is none }
  // A stunned fish always has some time left, and never flees.
  claim every fish in @fish {
    if fish.stun_left() is some(left) { left > 0.0 and not fish.is_fleeing() }
  }

pub Lake is Json

const drop_splash_range = 2.4

spec fn is_in_ledger(fish: Fish) -> Bool { fish.is_caught and fish.plight is none }

// The talons hold what they did, and any new records are of dropped fish.
pub spec fn only_writes_off(before: Ledger, after: Ledger) -> Bool {
  after.held == before.held
    and after.entries.starts_with(before.entries)
    and every entry in after.entries[before.entries.size..] { entry.fate == :dropped }
}

pub fn Lake.new(stock: [Fish]) -> Lake {
  claim every fish in result.fish { not fish.is_fleeing() and not fish.is_caught }
  claim result.ledger.held is none and result.splashes.is_empty()

  Lake {
    fish: stock.map(fish => Fish { ..fish, fright: none, is_caught: false, plight: none }),
    splashes: [],
    ledger: Ledger(),
  }
}

pub fn Lake.advance(edit self, seconds: F64, shadow: Shadow) {
  claim @fish.size == old @fish.size and @ledger == old @ledger
  claim every id, before in old @fish {
    if not before.is_fleeing() {
      @fish[id].is_fleeing()
        == (not before.is_caught and is_reached(before.position, shadow, old @splashes))
    }
  }

  claim every id, before in old @fish {
    if before.is_caught { identical(@fish[id], before) } else { not @fish[id].is_caught }
  }

  // A fish is said to flee from the shadow only if that has reached it.
  claim every id, before in old @fish {
    if not before.is_fleeing() and @fish[id].fright?.cause == Cause.shadow {
      shadow.reaches(before.position)
    }
  }

  // Each splash spreads until it passes its range, and is then gone.
  claim identical(
    @splashes,
    (old @splashes)
      .map(splash => spread(splash, seconds))
      .filter(splash => splash.radius <= splash.range),
  )

  for edit fish in @fish { fish.advance(seconds, shadow, @splashes) }
  for edit splash in @splashes { splash.radius += splash_speed * seconds }
  prove identical(@splashes, (old @splashes).map(splash => spread(splash, seconds)))
  @splashes.retain(splash => splash.radius <= splash.range)
}

pub fn Lake.splash(edit self, center: Vector, range: F64) {
  claim identical(@fish, old @fish) and @ledger == old @ledger
  claim identical(@splashes, old @splashes + [Splash { center, range, radius: 0.0 }])

  @splashes.push(Splash { center, range })
}

// Closes the talons at a true place, and returns the id of the fish that they catch.
pub fn Lake.snatch(edit self, talons: Vector) -> Int? {
  claim if result is some(id) {
    fish = (old @fish)[id]
    fish.is_in_grasp(talons)
      and @ledger.held == Catch { id, species: fish.species, grams: fish.grams }
  }

  claim (result is none)
    == (old @ledger.held is not none or not (old @fish).any(fish => fish.is_in_grasp(talons)))
  claim @ledger.entries == old @ledger.entries
  claim every id, before in old @fish { @fish[id].is_fleeing() == before.is_fleeing() }

  if @ledger.held is not none { return none }
  id = try @fish.find_where(fish => fish.is_in_grasp(talons))
  @ledger.hold(catch_of(id, @fish[id]))
  @fish[id].is_caught = true
  @fish[id].plight = none
  id
}

fn catch_of(id: Int, fish: Fish) -> Catch { Catch { id, species: fish.species, grams: fish.grams } }

// A dropped fish goes from the talons to the record like this:
// 1. The player lets go, or the grip gives out in Shift.haul. Both call Shift.let_go, which settles
//    a fish that's under water at once, and hands any other to start_fall.
// 2. start_fall gives it a plight, and takes it out of the ledger for now, by Ledger.empty_talons.
// 3. At each step, Shift.follow_caught calls follow_dropped, and that has Fish.fall_or_lie move on
//    each fish with a plight. It falls, and in open water it then lies stunned.
// 4. If snatch takes it while it's stunned, it's back in the talons.
// 5. Otherwise its plight ends, in follow_dropped_fish or else in abandon_dropped as the shift
//    ends. Whichever it is records it as dropped, by Ledger.write_off.
pub fn Lake.start_fall(edit self, talons: Vector, velocity: Vector) {
  held = @ledger.held else return
  @ledger.empty_talons()
  @fish[held.id].position = talons
  @fish[held.id].plight = :falling(velocity)
}

pub fn Lake.follow_dropped(edit self, seconds: F64) {
  claim every id, before in old @fish { has_fallen_or_lain(before, @fish[id], seconds) }
  claim every id, before in old @fish { before.is_fleeing() or not @fish[id].is_fleeing() }
  claim only_writes_off(old @ledger, @ledger)
  claim if (old @fish).all(fish => fish.plight is none) { identical(self, old self) }
  claim every splash in @splashes {
    (old @splashes).any(earlier => identical(splash, earlier))
      or (old @fish).any(fish => is_landing_of(splash, fish, seconds))
  }

  for id in 0..@fish.size {
    invariant every other, before in old @fish {
      if other < id {
        has_fallen_or_lain(before, @fish[other], seconds)
          and is_same_fish(before, @fish[other])
          and (before.is_fleeing() or not @fish[other].is_fleeing())
      } else {
        identical(@fish[other], before)
      }
    }

    if @fish[id].plight is not none { @follow_dropped_fish(id, seconds) }
  }
}

fn Lake.follow_dropped_fish(edit self, id: Int, seconds: F64) {
  proved require 0 <= id < @fish.size and @fish[id].plight is not none

  landing = @fish[id].fall_or_lie(seconds)
  if @fish[id].plight is none { @ledger.write_off(catch_of(id, @fish[id])) }
  if landing is some(place) { @splash(place, drop_splash_range) }
}

// Records each dropped fish that isn't gone yet, as the shift ends.
pub fn Lake.abandon_dropped(edit self) {
  claim every id, before in old @fish { identical(@fish[id], Fish { ..before, plight: none }) }
  claim only_writes_off(old @ledger, @ledger) and identical(@splashes, old @splashes)

  for id in 0..@fish.size {
    if @fish[id].plight is none { continue }
    @fish[id].plight = none
    @ledger.write_off(catch_of(id, @fish[id]))
  }
}

// Records the fish in the talons, which isn't seen again.
pub fn Lake.settle(edit self, fate: Fate) {
  claim identical(@fish, old @fish) and @ledger.held is none
  claim if old @ledger.held is some(fish) {
    @ledger.entries == old @ledger.entries + [Entry { fish, fate }]
  } else {
    @ledger.entries == old @ledger.entries
  }

  @ledger.settle(fate)
}
