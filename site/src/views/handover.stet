// The foot of a changeover, where the fish is shared and the other bird takes off.
import ../game
import ../rules/species { in_grams }
import ./needs { Needs }

const share_step = 100

pub view Handover(edit share: Size) {
  live today = game.season.today
  live eats = in_grams(@today.meal() - @share)

  <footer>
    if @today.is_feeding() and @today.shift.nest.young > 0 { <Sharing share={edit @share}/> }
    if @today.next_hour() is some(next) {
      sitting = "can sit for {@today.next_patience(@share)} s"
      if @today.is_feeding() {
        <p>"{next.sitter()} eats {@eats}, and {sitting}. Each 100 g adds a second."</p>
      } else {
        <p>
          "{next.sitter()} takes the eggs, and {sitting}. Each 100 g brought home adds a second."
        </p>
      }
      <button class="primary" on.click={game.go_on(@share)}>"Fly as {next.flier()}"</button>
    } else {
      if @today.is_feeding() and @today.meal() > 0 {
        <p>"{@today.shift.hour.flier()} eats {@eats}."</p>
      }
      <button class="primary" on.click={game.go_on(@share)}>"See the day's catch"</button>
    }
  </footer>
}

view Sharing(edit share: Size) {
  live today = game.season.today

  <div class="sharing">
    if @today.meal() == 0 {
      <p>"There's nothing to share."</p>
    } else if @today.largest_share() == 0 {
      <p>"The chicks are full."</p>
    } else if @today.next_hour() is none {
      <p>"At dusk the chicks get all that they can eat, which is {in_grams(@share)}."</p>
    } else {
      <label>
        <span>"The chicks' share: " <strong>{in_grams(@share)}</strong></span>
        // The slider doesn't get the focus, where an arrow that's still held would move it.
        <input
          type="range"
          aria-label="The chicks' share"
          aria-valuetext={in_grams(@share)}
          min="0"
          max={@today.largest_share()}
          step={share_step}
          value={edit @share}
        />
      </label>
    }
    <Needs chicks={@today.brood_after(@share).chicks}/>
  </div>
}
