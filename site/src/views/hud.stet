// The words and gauges that lie over the lake during a shift.
import icons { Icon }
import ../game
import ../play/coach { headline, lesson, prompt_for }
import ../rules/nest { clutch_size, chill_seconds, nest_position }
import ../rules/species { kilograms }
import ../saved
import ./needs { Needs }

pub view Hud() {
  <header class="hud">
    <div class="gauges">
      <NestGauge/>
      <GripGauge/>
    </div>
    <Tally/>
    <Switches/>
  </header>
  <footer class="prompts">
    <Coach/>
  </footer>
}

fn whole_seconds(seconds: F64) -> Text { "{seconds.ceil().to_fixed(0)} s" }

view NestGauge() {
  live home = game.season.today.shift.nest
  live sitter = game.season.today.shift.hour.sitter()
  live is_feeding = game.season.today.is_feeding()

  <div class="panel nest-gauge" class.urgent={@home.is_restless()}>
    if not @is_feeding { <Eggs count={@home.young}/> }
    if @home.is_covered() {
      <p role="timer">
        "{@sitter} can sit for " <strong>{whole_seconds(@home.seconds_left())}</strong>
      </p>
      <Bar share={@home.seconds_left() / @home.patience}/>
    } else {
      <p role="timer">
        "{@sitter} has left! "
        if @is_feeding { "A chick is lost in " } else { "An egg chills in " }
        <strong>{whole_seconds(chill_seconds - @home.chill)}</strong>
      </p>
      <Bar share={1.0 - @home.chill / chill_seconds}/>
    }
    if @is_feeding { <Needs chicks={game.season.today.brood_now().chicks}/> }
  </div>
}

view Eggs(count: Int) {
  <span class="eggs" role="img" aria-label={count.with_noun("warm egg", "warm eggs")}>
    for index in 0..clutch_size { <span class="egg" class.lost={index >= count}></span> }
  </span>
}

view Bar(share: F64) {
  <div class="bar"><div style.width="{(share * 100.0).round()}%"></div></div>
}

view Tally() {
  live hour = game.season.today.shift.hour
  live distance = game.season.today.shift.bird.position.distance_to(nest_position)

  <dl class="panel tally">
    <div>
      <dt>"Day {game.season.today.number}, shift {Int(@hour) + 1} of 5"</dt><dd>{@hour.title}</dd>
    </div>
    <div><dt>"Delivered"</dt><dd>{kilograms(game.season.today.grams())}</dd></div>
    <div><dt>"Nest"</dt><dd>"← {@distance.to_fixed(0)} m"</dd></div>
  </dl>
}

view Switches() {
  <div class="panel switches">
    <button
      class="ghost icon"
      aria-label="Mute"
      aria-pressed={saved.is_muted}
      data-tip="Mute"
      data-tip-keys="M"
      on.click={saved.toggle_mute()}
    >
      <Icon name={if saved.is_muted { icons.volume_x } else { icons.volume_2 }}/>
    </button>
    <button
      class="ghost icon"
      aria-label="Pause"
      data-tip="Pause and help"
      data-tip-keys="Esc"
      on.click={game.pause()}
    >
      <Icon name={icons.pause}/>
    </button>
  </div>
}

view GripGauge() {
  if game.season.today.shift.lake.ledger.held is some(fish) {
    <div class="panel grip" class.urgent={game.season.today.shift.grip.hold < 0.4}>
      <p>"Grip on a " <strong>"{kilograms(fish.grams)} {fish.species.name}"</strong></p>
      <button class="small" on.click={game.give_up()}>"Drop it"</button>
      <Bar share={game.season.today.shift.grip.hold}/>
    </div>
  }
}

view Coach() {
  live is_feeding = game.season.today.is_feeding()
  live prompt = prompt_for(game.season.today.shift, @is_feeding, saved.is_assisted)

  <p class="panel coach" class.urgent={@prompt is :cue(:glide)} role="status">
    match @prompt {
      :diving => <strong>"Diving…"</strong>
      :cue(cue) => {
        <strong>{cue.call}</strong>
        <span>{cue.advice(game.device)}</span>
      }
      :second_chance(chance, miss) => {
        <strong>"Stunned {chance.species.name}: {whole_seconds(chance.seconds_left)}"</strong>
        if miss is some(verdict) {
          <span>"{headline(verdict)}. {lesson(verdict, @is_feeding, saved.is_assisted)}"</span>
        } else {
          <span>"Dive at it before it's gone."</span>
        }
      }
      :miss(verdict) => {
        <strong>{headline(verdict)}</strong>
        <span>{lesson(verdict, @is_feeding, saved.is_assisted)}</span>
      }
    }
  </p>
}
