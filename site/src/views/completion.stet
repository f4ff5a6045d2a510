// Marks the moment when a reading is completed.
import widgets/dialog
import ../rules/sheet { lay_out }
import ../state
import ./rosette { Rosette }
import ./summary { reciters }

pub view Completion() {
  reading = state.just_completed else return

  // It may have been undone since.
  if reading >= state.readings.completed() { return }

  sheet = lay_out(state.record, state.readings, reading, state.today)

  <dialog.Dialog
    class="completion"
    aria-labelledby="completion-title"
    on.close={state.dismiss_completion()}
  >
    <div class="picture"><Rosette sheet={sheet}/></div>
    <p class="praise" lang="ar" dir="rtl">"الحمد لله"</p>
    <h2 id="completion-title">"Reading {reading + 1} is complete"</h2>
    <p class="reciters">"Recited by {reciters(sheet)}."</p>
    <button autofocus on.click={state.dismiss_completion()}>"Continue"</button>
  </dialog.Dialog>
}
