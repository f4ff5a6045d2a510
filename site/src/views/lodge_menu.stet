// What concerns the record as a whole: starting one, naming it, and keeping a backup.
import browser
import icons { Icon }
import json
import router
import unicode
import uploads
import widgets/dialog
import widgets/menus
import ../rules/lodge { Lodge }
import ../rules/passage { Numbering }
import ../rules/record { Record, Refusal }
import ../state
import ./problem { Problem, ProblemAlert }

type Question = start | rename | backup

var asking: Question? = none

pub view LodgeMenu() {
  <menus.Menu class="ghost icon" aria-label="More">
    view label() { <Icon name={icons.ellipsis}/> }
    <menus.MenuItem on.click={@asking = :backup}>"Back up or restore…"</menus.MenuItem>
    <menus.MenuItem on.click={@asking = :rename}>"Rename the lodge…"</menus.MenuItem>
    <menus.MenuItem on.click={@asking = :start}>"Start a new record…"</menus.MenuItem>
  </menus.Menu>
}

pub view LodgeDialogs() {
  question = @asking else return

  match question {
    :start => <StartDialog/>
    :rename => <RenameDialog/>
    :backup => <BackupDialog/>
  }
}

pub view Notices() {
  if state.has_save_failed {
    <div class="notice alert danger" role="alert">
      <span>
        "This browser couldn’t save the latest changes. Download a backup before you close the page."
      </span>
      <button on.click={download_backup()}>"Download a backup"</button>
    </div>
  } else if state.is_unreadable {
    <div class="notice alert danger" role="alert">
      <span>
        "The record that’s saved here can’t be read, so an example is shown. Keep a copy of it before you go on."
      </span>
      <button on.click={download_unreadable()}>"Download it"</button>
    </div>
  } else if state.lodge.is_example {
    <div class="notice example">
      <span>
        <b>"This is an example."</b>
        " A lodge shares out readings of the Quran, and you’re its secretary. Try anything."
      </span>
      <button class="small" on.click={@asking = :start}>"Start your own record"</button>
    </div>
  }
}

// Only an example that nobody has changed is replaced without a question.
fn may_replace(replacement: Str) -> Bool {
  if state.is_untouched { return true }
  await state.confirm(
    "Replace the record of {state.lodge.name}?",
    "It will be replaced by {replacement}. Download a backup first if you may need it again.",
    "Replace it",
    is_destructive: true,
  )
}

view StartDialog() {
  var name = ""
  var numbering = Numbering.hizb

  action start() {
    skip if running

    fresh = Lodge { name: unicode.trim(@name), record: Record(@numbering) }
    if not await may_replace("an empty one") { return }
    state.replace_lodge("A new record was started.", fresh) catch refusal {
      return state.report(refusal)
    }

    router.push("/members")
    @asking = none
  }

  <dialog.Dialog aria-labelledby="start-title" on.close={@asking = none}>
    <form on.submit={start()}>
      <h2 id="start-title">"Start a new record"</h2>
      <label>"Name of the lodge" <input autocomplete="off" value={edit @name}/></label>
      <label>
        "Portions are numbered by"
        <select value={edit @numbering}>
          for choice in Numbering.all {
            <option value={choice.name}>"{choice.title}, from 1 to {choice.portions}"</option>
          }
        </select>
      </label>
      <p class="muted">
        "Either can be split into halves and quarters. The numbering can’t be changed later."
      </p>
      <footer>
        <button type="button" on.click={@asking = none}>"Cancel"</button>
        <button class="primary" disabled={unicode.trim(@name).is_empty()}>"Start"</button>
      </footer>
    </form>
  </dialog.Dialog>
}

view RenameDialog() {
  var name = state.lodge.name

  fn rename() {
    chosen: Text = unicode.trim(@name)
    state.change("The lodge was renamed.", it => it.name = copy chosen) catch refusal {
      return state.report(refusal)
    }

    @asking = none
  }

  <dialog.Dialog aria-labelledby="rename-title" on.close={@asking = none}>
    <form on.submit={rename()}>
      <h2 id="rename-title">"Rename the lodge"</h2>
      <label>"Name of the lodge" <input autocomplete="off" value={edit @name}/></label>
      <footer>
        <button type="button" on.click={@asking = none}>"Cancel"</button>
        <button class="primary" disabled={unicode.trim(@name).is_empty()}>"Rename"</button>
      </footer>
    </form>
  </dialog.Dialog>
}

view BackupDialog() {
  var problem = Problem()
  var has_unreadable = state.unreadable_text() is not none

  action restore(file: File) {
    skip if running

    @problem.clear()
    backup = json.try_decode<Lodge>(await Files.read_text(file) else "") else return @problem.show(
      "That file isn’t a backup of a record, or it’s damaged. Nothing was changed."
    )

    if not await may_replace("the backup of {backup.name}") { return }
    state.replace_lodge("The backup was restored.", backup) catch refusal {
      return state.report(refusal)
    }

    @asking = none
  }

  <dialog.Dialog aria-labelledby="backup-title" on.close={@asking = none}>
    <div class="stack">
      <h2 id="backup-title">"Back up or restore"</h2>
      <p>
        "The record is kept only in this browser. A backup keeps it safe, and can take it to another device or another secretary."
      </p>
      <div class="row">
        <button class="primary" on.click={download_backup()}>
          <Icon name={icons.download}/>"Download a backup"
        </button>
        <uploads.FileButton
          accept=".json,application/json"
          multiple={false}
          on.files={for file in value { restore(file) }}
        >
          "Restore a backup"
        </uploads.FileButton>
        <button class="ghost end" on.click={@asking = none}>"Close"</button>
      </div>
      if @has_unreadable {
        <p>"This browser also has a record that couldn’t be read."</p>
        <button on.click={download_unreadable()}>"Download the unreadable record"</button>
      }
      <ProblemAlert problem={@problem}/>
    </div>
  </dialog.Dialog>
}

fn download_backup() {
  Files.download(File([json.encode(state.lodge)], "recitation-record-{state.read_date()}.json"))
}

fn download_unreadable() {
  Files.download(File([state.unreadable_text() else return], "unreadable-record.json"))
}
