// A changeover's tabs, each with its side view and its findings.
import browser
import widgets/tabs
import ../draw/side_view { LegendEntry }
import ../rules/shift { Shift }
import ./findings { Findings, Legend, Verdicts }
import ./picture { Picture, Subject }

fn subjects(shift: Shift) -> List<Subject> {
  if shift.dives.is_empty() { return [:lake] }
  List.filled_by(shift.dives.size, index => Subject.dive(index)) + [Subject.shift, Subject.lake]
}

table title(subject: Subject) -> Text {
  :dive(index) => "Dive {index + 1}"
  :shift       => "Whole shift"
  :lake        => "Whole lake"
}

fn legend_for(subject: Subject, shift: Shift) -> List<LegendEntry> {
  if subject is :dive(index) {
    side_view.close_up_legend(shift.dives[index])
  } else {
    side_view.overview_legend(shift.dives)
  }
}

pub view Study(shift: Shift, is_feeding: Bool) {
  var subject: Subject = if shift.dives.is_empty() { :lake } else { :dive(shift.dives.size - 1) }

  <tabs.Tabs
    id="dives"
    aria-label="Dives"
    items={subjects(shift)}
    selected={@subject}
    on.select={@subject = value}
    on.mount={await show_marked_tab(element)}
  >
    view label(item) { {title(item)} }
  </tabs.Tabs>
  <tabs.Panel id="dives" class="study">
    <Picture shift={shift} subject={@subject}/>
    <div class="findings">
      if @subject is :dive(index) {
        <Findings dive={shift.dives[index]} is_feeding={is_feeding}/>
      } else {
        <Verdicts dives={shift.dives}/>
      }
      if not shift.dives.is_empty() { <Legend entries={legend_for(@subject, shift)}/> }
    </div>
  </tabs.Panel>
}

// The row of tabs can't be scrolled until its dialog has opened.
fn show_marked_tab(row: HTMLElement) {
  await next_draw()
  marked = row.query_selector("[aria-selected=true]") else return
  marked.scroll_into_view(block: :nearest, inline: :center)
}
