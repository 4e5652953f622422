// What's written beside a changeover's side view.
import ../draw/side_view { LegendEntry }
import ../play/coach { headline, lesson }
import ../rules/dive { Dive, Quarry }
import ../saved

fn depth(y: F64) -> Text { "{max(-y, 0.0).to_fixed(2)} m deep" }

fn height(y: F64) -> Text { "{y.to_fixed(2)} m up" }

fn end_level(dive: Dive) -> Text {
  if dive.verdict == :cut_short and dive.end.y > 0.0 {
    height(dive.end.y)
  } else {
    depth(dive.end.y)
  }
}

// Where the fish looked at the fold, and where it was.
fn levels(quarry: Quarry) -> (Text, Text) {
  (image, fish) = (quarry.image.y, quarry.at_launch.position.y)
  if quarry.at_launch.is_falling() {
    (height(image), height(fish))
  } else {
    (depth(image), depth(fish))
  }
}

pub view Findings(dive: Dive, is_feeding: Bool) {
  <h3>{headline(dive.verdict)}</h3>
  <p>{lesson(dive.verdict, is_feeding, saved.is_assisted)}</p>
  <dl>
    if dive.quarry is some(quarry) {
      (looked, was) = levels(quarry)
      <div>
        <dt>"The {quarry.at_launch.species.name} looked"</dt><dd>{looked}</dd>
      </div>
      <div><dt>"It really was"</dt><dd>{was}</dd></div>
      <div>
        <dt>"You saw it from"</dt>
        <dd>"{quarry.viewing_angle(dive.launch.eye).to_fixed(0)}° off overhead"</dd>
      </div>
    }
    <div><dt>"Your dive ended"</dt><dd>{end_level(dive)}</dd></div>
  </dl>
}

pub view Verdicts(dives: List<Dive>) {
  if dives.is_empty() {
    <p>"There were no dives this shift. This is where the fish really were."</p>
  }
  <ol>
    for index, dive in dives key index { <li>{headline(dive.verdict)}</li> }
  </ol>
}

pub view Legend(entries: List<LegendEntry>) {
  <ul class="legend">
    for entry in entries { <li class={entry.name}>{entry.meaning}</li> }
  </ul>
}
