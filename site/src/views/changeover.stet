// The changeover at the nest, where the player sees each dive from the side.
import browser
import widgets/dialog
import widgets/tabs
import ../draw/camera { Camera }
import ../draw/pen { Pen, size_of }
import ../draw/side_view { Mark }
import ../game
import ../play/coach { headline, lesson }
import ../rules/day { Day }
import ../rules/dive { Dive, Quarry }
import ../rules/ledger { Entry }
import ../rules/shift { Shift }
import ../rules/species { kilograms }
import ../rules/vector { Vector }
import ../saved
import ../second_press
import ./handover { Handover }

type Subject = dive(index: Int) | shift | lake

fn subjects(shift: Shift) -> List<Subject> {
  if shift.dives.is_empty() { return [:lake] }
  List.filled_by(shift.dives.size, index => Subject.dive(index)) + [Subject.shift, Subject.lake]
}

table title(subject: Subject) -> Text {
  :dive(index) => "Dive {index + 1}"
  :shift       => "Whole shift"
  :lake        => "Whole lake"
}

fn camera_for(subject: Subject, size: Vector, shift: Shift) -> Camera {
  match subject {
    :dive(index) => side_view.close_up_camera(size, shift.dives[index])
    :shift => side_view.shift_camera(size, shift)
    :lake => side_view.lake_camera(size, shift)
  }
}

fn key_for(subject: Subject, shift: Shift) -> List<Mark> {
  if subject is :dive(index) {
    side_view.close_up_key(shift.dives[index])
  } else {
    side_view.overview_key(shift.dives)
  }
}

fn describe(entry: Entry) -> Text { "a {kilograms(entry.fish.grams)} {entry.fish.species.name}" }

fn outcome(shift: Shift) -> Text {
  if shift.nest.young == 0 {
    return if game.season.today.is_feeding() {
      "The chicks are lost to the cold"
    } else {
      "The eggs have gone cold"
    }
  }

  match shift.lake.ledger.entries.first_where(entry => entry.fate == :delivered) {
    some(entry) => "{shift.hour.flier()} brings home {describe(entry)}"
    none => "{shift.hour.flier()} comes home with nothing"
  }
}

// The chicks that this shift has lost.
fn chilled(today: Day) -> Text {
  lost = today.brood.chicks.filter(chick => today.brood_now().chilled.has(chick))
  if today.is_feeding() { lost.map(chick => " · lost {chick.name.title}").join("") } else { "" }
}

fn summary(shift: Shift) -> Text {
  dropped = shift.lake.ledger.entries.filter(entry => entry.fate == :dropped)
  losses = dropped.map(entry => " · dropped {describe(entry)}").join("")
  "{shift.hour.title} · {shift.dives.size.with_noun("dive", "dives")}{losses}{chilled(game.season.today)}"
}

pub view Changeover(shift: Shift) {
  var subject: Subject = if shift.dives.is_empty() { :lake } else { :dive(shift.dives.size - 1) }
  var share: Size = game.season.today.largest_share()

  // `on.keydown.enter` wouldn't hear an Enter that's pressed on a tab. Left to the browser, a
  // second Escape would shut the dialog for an instant.
  fn press_key(event: KeyEvent) {
    if event.key is "Enter" | "Escape" { event.prevent_default() }
    if event.key == "Enter" and second_press.is_fresh_enter(event) { game.go_on(@share) }
  }

  // Going on can't be undone, so neither Escape nor a phone's Back closes this.
  <dialog.AlertDialog
    class="report changeover"
    class.feeding={game.season.today.is_feeding()}
    aria-label="Changeover"
    on.close={}
    on.keydown={press_key(event)}
  >
    <hgroup>
      <p class="eyebrow">{summary(shift)}</p>
      // On the button, the focus would scroll past the side view, and a stray Space would skip it.
      <h2 tabindex="-1" autofocus>{outcome(shift)}</h2>
    </hgroup>
    <tabs.Tabs
      id="dives"
      aria-label="Dives"
      items={subjects(shift)}
      selected={@subject}
      on.select={@subject = value}
      on.mount={await show_marked_tab(element)}
    >
      view label(item) { {title(item)} }
    </tabs.Tabs>
    <tabs.Panel id="dives" class="study">
      <canvas
        class="side-view"
        key={@subject}
        role="img"
        aria-label="A side view of the dives, and of where the fish really were"
        on.mount={await paint(element, shift, @subject)}
      ></canvas>
      <div class="findings">
        if @subject is :dive(index) {
          <Findings dive={shift.dives[index]}/>
        } else {
          <Verdicts dives={shift.dives}/>
        }
        if not shift.dives.is_empty() { <Legend marks={key_for(@subject, shift)}/> }
      </div>
    </tabs.Panel>
    <Handover share={edit @share}/>
  </dialog.AlertDialog>
}

// The row of tabs can't be scrolled until its dialog has opened.
fn show_marked_tab(row: HTMLElement) {
  await next_draw()
  marked = row.query_selector("[aria-selected=true]") else return
  marked.scroll_into_view(block: :nearest, inline: :center)
}

// This goes on painting after the fish has settled, so that it follows the window's size.
fn paint(canvas: HTMLCanvasElement, shift: Shift, subject: Subject) {
  opened = await Window.next_frame()
  var revealed = 0.0
  loop {
    pen = Pen.on(canvas, camera_for(subject, size_of(canvas), shift)) else return
    if subject is :dive(index) {
      side_view.draw_close_up(pen, shift.dives[index], revealed)
    } else {
      side_view.draw_overview(pen, shift)
      if subject == :shift { side_view.draw_numbers(pen, shift) }
    }

    now = await Window.next_frame()
    revealed = 1.0 - (1.0 - ((now - opened - 300.0) / 900.0).clamp(0.0, 1.0)).powi(3)
  }
}

fn depth(y: F64) -> Text { "{max(-y, 0.0).to_fixed(2)} m deep" }

fn height(y: F64) -> Text { "{y.to_fixed(2)} m up" }

fn ending(dive: Dive) -> Text {
  if dive.verdict == :cut_short and dive.end.y > 0.0 {
    height(dive.end.y)
  } else {
    depth(dive.end.y)
  }
}

// Where the fish looked at the fold, and where it was.
fn levels(quarry: Quarry) -> (Text, Text) {
  (image, fish) = (quarry.image.y, quarry.at_launch.position.y)
  if quarry.at_launch.is_falling() {
    (height(image), height(fish))
  } else {
    (depth(image), depth(fish))
  }
}

view Findings(dive: Dive) {
  <h3>{headline(dive.verdict)}</h3>
  <p>{lesson(dive.verdict, game.season.today.is_feeding(), saved.is_assisted)}</p>
  <dl>
    if dive.quarry is some(quarry) {
      (looked, was) = levels(quarry)
      <div>
        <dt>"The {quarry.at_launch.species.name} looked"</dt><dd>{looked}</dd>
      </div>
      <div><dt>"It really was"</dt><dd>{was}</dd></div>
      <div>
        <dt>"You saw it from"</dt>
        <dd>"{quarry.viewing_angle(dive.launch.eye).to_fixed(0)}° off overhead"</dd>
      </div>
    }
    <div><dt>"Your dive ended"</dt><dd>{ending(dive)}</dd></div>
  </dl>
}

view Verdicts(dives: List<Dive>) {
  if dives.is_empty() {
    <p>"There were no dives this shift. This is where the fish really were."</p>
  }
  <ol>
    for index, dive in dives key index { <li>{headline(dive.verdict)}</li> }
  </ol>
}

view Legend(marks: List<Mark>) {
  <ul class="legend">
    for mark in marks { <li class={mark.name}>{mark.meaning}</li> }
  </ul>
}
