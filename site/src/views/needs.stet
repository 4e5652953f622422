// What each chick still needs today.
import ../rules/brood { Chick }
import ../rules/species { in_grams }

pub view Needs(chicks: List<Chick>) {
  <ul class="needs" aria-label="What each chick still needs, eldest first">
    for chick in chicks key chick.name {
      <li class.weak={chick.is_weak} class.fed={chick.hunger() == 0}>
        <small>
          if chick.is_weak { "Weak {chick.name.title} needs" } else { "{chick.name.title} needs" }
        </small>
        " "
        <strong>{in_grams(chick.hunger())}</strong>
      </li>
    }
  </ul>
}
