// The end of the season, with every catch and who ate it.
import browser
import widgets/dialog
import ../draw/chick_art { nestlings }
import ../draw/family
import ../draw/pen { Pen, size_of }
import ../game
import ../rules/season { Season }
import ../rules/species { in_grams, kilograms }
import ../saved
import ./catches { Catches }

table fledging(chicks: Int) -> Str {
  0    => "No chick fledges"
  1    => "One chick fledges"
  2    => "Two chicks fledge"
  else => "All three chicks fledge"
}

fn paint(canvas: HTMLCanvasElement, season: Season) {
  (left_behind, fledged) = (nestlings(season) else [], season.latest_report().fledged())
  loop {
    now = await Window.next_frame()
    pen = Pen.on(canvas, family.flight_camera(size_of(canvas))) else return
    family.draw(pen, left_behind, now / 1000.0)
    family.draw_fledglings(pen, fledged, now / 1000.0)
  }
}

pub view Ending(season: Season) {
  live fledged = season.latest_report().fledged()

  <dialog.AlertDialog
    class="report finale ending"
    aria-label="The season's end"
    on.close={game.show_title()}
  >
    <canvas
      class="portrait"
      role="img"
      aria-label="The nest, with {@fledged.with_noun("fledgling", "fledglings")} flying"
      on.mount={await paint(element, season)}
    ></canvas>
    <hgroup>
      <p class="eyebrow">"The season is over"</p>
      <h2 tabindex="-1" autofocus>{fledging(@fledged)}</h2>
    </hgroup>
    <dl class="tally">
      <div><dt>"Delivered"</dt><dd>{kilograms(season.grams())}</dd></div>
      <div><dt>"Chicks ate"</dt><dd>{in_grams(season.meals().chicks)}</dd></div>
      <div><dt>"Parents ate, on feeding days"</dt><dd>{in_grams(season.meals().parents)}</dd></div>
    </dl>
    <Catches reports={season.reports} shows_day={true}/>
    <footer>
      <dl class="tally">
        if saved.best_season is some(best) {
          <div>
            <dt>"Your best season"</dt><dd>"{best.fledged} fledged, {kilograms(best.grams)}"</dd>
          </div>
        }
        <div><dt>"Your best day"</dt><dd>{kilograms(saved.best_grams)}</dd></div>
      </dl>
      <button class="primary" on.click={game.start_season()}>"Fly another season"</button>
    </footer>
  </dialog.AlertDialog>
}
