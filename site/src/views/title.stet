// The first screen, and the pause, which both say how to play.
import widgets/dialog
import widgets/shortcuts
import ../commands
import ../game
import ../rules/season { Season }
import ../saved

fn whereabouts(season: Season) -> Text {
  when = "Day {season.today.number}, {season.today.shift.hour.name}"
  match season.phase {
    :fishing => if season.today.shift.is_over { "{when}, at the changeover" } else { when }
    :summary => "{when}, at the day's summary"
    :ending => "{when}, at the season's end"
  }
}

action ask_to_start_over() {
  skip if running

  is_sure = await dialog.confirm(
    "Discard your season?",
    detail: "A new one starts from day 1. Your settings and your bests are kept.",
    accept: "Discard it",
    decline: "Keep it",
    is_destructive: true,
  )
  if is_sure { game.start_season() }
}

pub view Title() {
  <div class="title">
    <div class="panel">
      <h1>"The Osprey's Shift"</h1>
      <p>
        "Every fish lies deeper than it looks. Catch one, and haul it home before your mate has to leave the nest. In four days, the chicks should fly."
      </p>
      <Steps/>
      <div class="row">
        if saved.season is some(season) {
          <p id="whereabouts" class="eyebrow">{whereabouts(season)}</p>
          <button
            class="primary"
            autofocus
            aria-describedby="whereabouts"
            on.click={game.carry_on()}
          >
            "Carry on"
          </button>
          <button on.click={ask_to_start_over()}>"New season"</button>
        } else {
          <button class="primary" autofocus on.click={game.start_season()}>
            "Take the dawn shift"
          </button>
        }
        <AssistSwitch/>
      </div>
    </div>
  </div>
}

pub view Pause() {
  <dialog.Dialog class="report pause" aria-label="Paused" on.close={game.resume()}>
    <h2>"Paused"</h2>
    <Steps/>
    <ul class="tips">
      <li>"Fly by holding the sky, or with the arrows or WASD."</li>
      <li>"From overhead, a fish is a third deeper than it looks. From the side, it's more."</li>
      <li>"The lower you fly, the deeper your shadow reaches."</li>
      <li>"When a fish thrashes, stop beating and glide, or you'll lose your grip."</li>
      <li>"A fish that you drop in open water lies stunned for 10 seconds. Dive for it again."</li>
    </ul>
    <shortcuts.Sheet commands={commands.all}/>
    <footer>
      <AssistSwitch/>
      <button class="primary" autofocus on.click={game.resume()}>"Fly on"</button>
    </footer>
  </dialog.Dialog>
}

view Steps() {
  <ol class="steps">
    <li><strong>"Hover"</strong> "Hold the water, or Space"</li>
    <li><strong>"Fold"</strong> "Aim low, and let go"</li>
    <li><strong>"Feet"</strong> "Press just above the water"</li>
    <li><strong>"Strike"</strong> "Press again at your mark"</li>
  </ol>
}

view AssistSwitch() {
  <label class="assist">
    <input
      type="checkbox"
      role="switch"
      checked={saved.is_assisted}
      on.change={saved.set_assisted(checked)}
    />
    "Time feet and strike for me"
  </label>
}
