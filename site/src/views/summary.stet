// The end of a day, with how each chick fared and the record of every fish that was caught.
import browser
import widgets/dialog
import ../draw/chick_art { ChickPose, nestlings }
import ../draw/family
import ../draw/pen { Pen, size_of }
import ../game
import ../rules/brood { Chick, last_day }
import ../rules/report { Report }
import ../rules/species { in_grams, kilograms }
import ../saved
import ./catches { Catches }

table hatching(eggs: Int) -> Str {
  0    => "No egg will hatch"
  1    => "One egg hatches"
  2    => "Two eggs hatch"
  else => "All three eggs hatch"
}

table praise(grams: Int) -> Str {
  0           => "Nobody ate today. Aim well below the fish that you see."
  1..=3499    => "A lean day. Trout lie deeper than perch, and weigh twice as much."
  3500..=7999 => "A good day's fishing. The pike lie farther out, and deepest of all."
  else        => "A feast. The water can't fool you any more."
}

table chicks_are(count: Int) -> Str {
  1    => "One chick is"
  2    => "Two chicks are"
  else => "All three chicks are"
}

fn news(report: Report) -> Text {
  chicks = report.brood.chicks
  if not report.is_feeding() { return hatching(chicks.size) }
  lost = chicks.count(chick => chick.health() == :lost) + report.brood.chilled.size
  weak = chicks.count(chick => chick.health() == :weak)
  if lost > 0 { return "{chicks_are(lost)} lost" }
  if weak > 0 { "{chicks_are(weak)} weak" } else { "Every chick is fed" }
}

fn ration(chick: Chick) -> Text { "Ate {chick.eaten.with_commas()} of {in_grams(chick.need)}" }

fn fortune(chick: Chick, report: Report) -> Text {
  if not report.is_feeding() { return "Hatched." }
  match chick.health() {
    :well if chick.is_weak => "{ration(chick)}, and is well again."
    :well => "{ration(chick)}, and is well."
    :weak => "{ration(chick)}, and is weak."
    :lost => "{ration(chick)}, was short again, and is lost."
  }
}

fn outlook(chick: Chick, report: Report) -> Text? {
  if report.day == last_day {
    return match chick.health() {
      :well => "Ready to fledge."
      :weak => "It won't fledge."
      :lost => none
    }
  }

  tomorrow = try chick.on_waking(report.day + 1)
  "Needs {in_grams(tomorrow.need)} tomorrow."
}

fn paint(canvas: HTMLCanvasElement, chicks: List<ChickPose>) {
  loop {
    now = await Window.next_frame()
    pen = Pen.on(canvas, family.portrait_camera(size_of(canvas))) else return
    family.draw(pen, chicks, now / 1000.0)
  }
}

pub view Summary(report: Report) {
  live chicks = nestlings(game.season) else []

  <dialog.AlertDialog
    class="report finale"
    aria-label="The day's catch"
    on.close={game.show_title()}
  >
    <canvas
      class="portrait"
      role="img"
      aria-label="The nest, with {@chicks.size.with_noun("chick", "chicks")}"
      on.mount={await paint(element, @chicks)}
    ></canvas>
    <hgroup>
      <p class="eyebrow">"Day {report.day} of {last_day}"</p>
      <h2 tabindex="-1" autofocus>{news(report)}</h2>
      if not report.is_feeding() { <p>{praise(report.grams())}</p> }
    </hgroup>
    <Fortunes report={report}/>
    <Catches reports={[copy report]}/>
    <footer>
      <dl class="tally">
        <div><dt>"Delivered"</dt><dd>{kilograms(report.grams())}</dd></div>
        <div><dt>"Dives"</dt><dd>"{report.dives}"</dd></div>
        <div><dt>"Your best day"</dt><dd>{kilograms(saved.best_grams)}</dd></div>
      </dl>
      <button class="primary" on.click={game.go_on()}>
        if report.next_day() is some(next) { "On to day {next}" } else { "See the season" }
      </button>
    </footer>
  </dialog.AlertDialog>
}

view Fortunes(report: Report) {
  <ul class="fortunes" aria-label="The chicks, eldest first">
    for chick in report.brood.chicks key chick.name {
      <li class={chick.health().name}>
        <strong>{chick.name.title}</strong>
        " {fortune(chick, report)}"
        if outlook(chick, report) is some(words) { " {words}" }
      </li>
    }
    // An egg that went cold was never a chick.
    if report.is_feeding() {
      for chick in report.brood.chilled key chick.name {
        <li class="lost">
          <strong>{chick.name.title}</strong>
          " {ration(chick)}, and was lost to the cold."
        </li>
      }
    }
  </ul>
}
