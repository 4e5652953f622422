// The heading of a changeover, which says how the shift went.
import ../rules/day { Day }
import ../rules/ledger { Entry }
import ../rules/species { kilograms }

fn describe(entry: Entry) -> Text { "a {kilograms(entry.fish.grams)} {entry.fish.species.name}" }

fn outcome(today: Day) -> Text {
  shift = today.shift
  if shift.nest.young == 0 {
    return if today.is_feeding() {
      "The chicks are lost to the cold"
    } else {
      "The eggs have gone cold"
    }
  }

  match shift.lake.ledger.entries.first_where(entry => entry.fate == :delivered) {
    some(entry) => "{shift.hour.flier()} brings home {describe(entry)}"
    none => "{shift.hour.flier()} comes home with nothing"
  }
}

// The chicks that this shift has lost.
fn chilled(today: Day) -> Text {
  lost = today.brood.chicks.filter(chick => today.brood_now().chilled.has(chick))
  if today.is_feeding() { lost.map(chick => " · lost {chick.name.title}").join("") } else { "" }
}

fn particulars(today: Day) -> Text {
  shift = today.shift
  dropped = shift.lake.ledger.entries.filter(entry => entry.fate == :dropped)
  losses = dropped.map(entry => " · dropped {describe(entry)}").join("")
  "{shift.hour.title} · {shift.dives.size.with_noun("dive", "dives")}{losses}{chilled(today)}"
}

pub view Outcome(today: Day) {
  <hgroup>
    <p class="eyebrow">{particulars(today)}</p>
    // On the button, the focus would scroll past the side view, and a stray Space would skip it.
    <h2 tabindex="-1" autofocus>{outcome(today)}</h2>
  </hgroup>
}
