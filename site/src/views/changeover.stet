// The changeover at the nest, where the player sees each dive from the side.
import widgets/dialog
import ../rules/day { Day }
import ./handover { Handover, go_on_by_key }
import ./outcome { Outcome }
import ./study { Study }

pub view Changeover(today: Day) {
  var share: Size = today.largest_share()

  // Going on can't be undone, so neither Escape nor a phone's Back closes this.
  <dialog.AlertDialog
    class="report changeover"
    class.feeding={today.is_feeding()}
    aria-label="Changeover"
    on.close={}
    on.keydown={go_on_by_key(event, @share)}
  >
    <Outcome today={today}/>
    <Study shift={today.shift} is_feeding={today.is_feeding()}/>
    <Handover today={today} share={edit @share}/>
  </dialog.AlertDialog>
}
