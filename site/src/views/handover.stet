// The foot of a changeover, where the fish is shared and the other bird takes off.
import ../game
import ../rules/day { Day }
import ../rules/species { in_grams }
import ../second_press
import ./needs { Needs }

const share_step = 100

// This hears every key in the changeover, since `on.keydown.enter` wouldn't hear an Enter that's
// pressed on a tab. Left to the browser, a second Escape would shut the dialog for an instant.
pub fn go_on_by_key(event: KeyEvent, share: Size) {
  if event.key is "Enter" | "Escape" { event.prevent_default() }
  if event.key == "Enter" and second_press.is_fresh_enter(event) { game.go_on(share) }
}

pub view Handover(today: Day, edit share: Size) {
  live eats = in_grams(today.meal() - @share)

  <footer>
    if today.is_feeding() and today.shift.nest.young > 0 {
      <Sharing today={today} share={edit @share}/>
    }
    if today.next_hour() is some(next) {
      sitting = "can sit for {today.next_patience(@share)} s"
      if today.is_feeding() {
        <p>"{next.sitter()} eats {@eats}, and {sitting}. Each 100 g adds a second."</p>
      } else {
        <p>
          "{next.sitter()} takes the eggs, and {sitting}. Each 100 g brought home adds a second."
        </p>
      }
      <button class="primary" on.click={game.go_on(@share)}>"Fly as {next.flier()}"</button>
    } else {
      if today.is_feeding() and today.meal() > 0 {
        <p>"{today.shift.hour.flier()} eats {@eats}."</p>
      }
      <button class="primary" on.click={game.go_on(@share)}>"See the day's catch"</button>
    }
  </footer>
}

view Sharing(today: Day, edit share: Size) {
  <div class="sharing">
    if today.meal() == 0 {
      <p>"There's nothing to share."</p>
    } else if today.largest_share() == 0 {
      <p>"The chicks are full."</p>
    } else if today.next_hour() is none {
      <p>"At dusk the chicks get all that they can eat, which is {in_grams(@share)}."</p>
    } else {
      <label>
        <span>"The chicks' share: " <strong>{in_grams(@share)}</strong></span>
        // The slider doesn't get the focus, where an arrow that's still held would move it.
        <input
          type="range"
          aria-label="The chicks' share"
          aria-valuetext={in_grams(@share)}
          min="0"
          max={today.largest_share()}
          step={share_step}
          value={edit @share}
        />
      </label>
    }
    <Needs chicks={today.brood_after(@share).chicks}/>
  </div>
}
