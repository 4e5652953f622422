// The record of what has been caught, and of what became of it.
import json { Json }
import ./species { Grams, Species }

pub data Catch { id: Int, species: Species, grams: Grams }
pub type Fate = delivered | dropped
pub data Entry { fish: Catch, fate: Fate }

pub type Ledger { pub readonly held: Catch?, pub readonly entries: List<Entry> }
  // No fish is recorded twice, or recorded while it's still in the talons.
  claim every id: Int { mentions(@held, @entries, id) <= 1 }
  // This says the same in a way that can be tested, as a saved season is read.
  // allow(slow-guard): a lake has 11 fish.
  claim every entry in @entries { mentions(@held, @entries, entry.fish.id) == 1 }

pub Ledger is Json

spec fn mentions(held: Catch?, entries: [Entry], id: Int) -> Int {
  entries.count(entry => entry.fish.id == id) + (if held?.id == id { 1 } else { 0 })
}

// How many times a fish appears, in the talons and in the entries together.
pub spec fn Ledger.mentions_of(self, id: Int) -> Int { mentions(@held, @entries, id) }

pub fn Ledger.new() -> Ledger { Ledger { held: none, entries: [] } }

pub fn Ledger.hold(edit self, fish: Catch) {
  proved require @held is none and @mentions_of(fish.id) == 0
  claim @held == fish and @entries == old @entries

  @held = fish
}

// Records the fish in the talons, if there is one.
pub fn Ledger.settle(edit self, fate: Fate) {
  claim @held is none
  claim if old @held is some(fish) { @entries == old @entries + [Entry { fish, fate }] }
  claim if old @held is none { @entries == old @entries }
  claim every id: Int { @mentions_of(id) == old @mentions_of(id) }

  fish = @held else return
  @entries.push(Entry { fish, fate })
  @held = none
}

// Empties the talons without making a record, since what becomes of the fish isn't known yet.
pub fn Ledger.empty_talons(edit self) {
  claim @held is none and @entries == old @entries

  @held = none
}

// Records a fish that was dropped, now that it's gone for good.
pub fn Ledger.write_off(edit self, fish: Catch) {
  proved require @mentions_of(fish.id) == 0
  claim @held == old @held and @entries == old @entries + [Entry { fish, fate: :dropped }]

  @entries.push(Entry { fish, fate: :dropped })
}

pub fn delivered_grams(entries: [Entry]) -> Int {
  // A fish that fell back in the lake feeds nobody.
  claim result
    == entries.filter(entry => entry.fate == :delivered).sum(entry => Int(entry.fish.grams))

  entries.sum(entry => if entry.fate == :delivered { Int(entry.fish.grams) } else { 0 })
}

// The same for claims, where a sum can't overflow.
pub spec fn weight_delivered(entries: [Entry]) -> Int {
  entries.sum(entry => if entry.fate == :delivered { Int(entry.fish.grams) } else { 0 })
}
