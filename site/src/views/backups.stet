// Saves the roster to a file, or replaces it.
import browser
import icons { Icon }
import json
import uploads
import widgets/dialog
import widgets/toasts
import ../rules/backup { read_roster }
import ../rules/example { example_roster }
import ../rules/roster { Roster }
import ../state/clock
import ../state/history
import ../state/rescue
import ../state/selection
import ../state/store

var is_open = false

pub view BackupButton() {
  <button class="icon ghost" aria-label="Backups" data-tip="Backups" on.click={@is_open = true}>
    <Icon name={icons.archive}/>
  </button>
}

pub view BackupDialog() {
  if not @is_open { return }
  <dialog.Dialog aria-label="Backups and fresh starts" on.close={@is_open = false}>
    <div class="stack">
      <h2>"Backups"</h2>
      <p>
        "The roster is kept only in this browser. Download a backup to keep it safe, or to move it."
      </p>
      <div class="row">
        <button class="primary" on.click={download()}>
          <Icon name={icons.download}/>"Download a backup"
        </button>
        <uploads.FileButton
          accept=".json"
          multiple={false}
          on.files={for file in value { restore(file) }}
        >
          <Icon name={icons.upload}/>"Open a backup"
        </uploads.FileButton>
      </div>
      <div class="row">
        <button class="small" on.click={await replace_roster(Roster {}, "an empty one")}>
          "Start again"
        </button>
        <button
          class="small"
          on.click={await replace_roster(example_roster(store.tonight), "the example")}
        >
          "Load the example"
        </button>
        <button class="ghost end" on.click={@is_open = false}>"Close"</button>
      </div>
    </div>
  </dialog.Dialog>
}

fn download() {
  Files.download(File([json.encode(store.current)], "roster-{clock.now.date}.json"))
}

fn download_unreadable_text() {
  text = rescue.newest_text() else return
  Files.download(File([text], "unreadable-roster-{clock.now.date}.txt"))
}

action restore(file: File) {
  skip if running

  if await Files.read_text(file) is some(text) and read_roster(text) is some(roster) {
    if await replace_roster(roster, "the backup") { rescue.dismiss() }
  } else {
    toasts.show("That file isn't a backup of a roster, so nothing has changed.", kind: :error)
  }
}

// Returns whether the lead agreed.
fn replace_roster(replacement: Roster, description: Str) -> ignorable Bool {
  detail = "Its people, systems and nights will all go. Undo brings them back until you leave the "
    + "page, make {history.max_steps} more changes, or change anything in another tab."
  if await dialog.confirm(
    "Replace this roster with {description}?",
    detail,
    accept: "Replace",
    is_destructive: true,
  ) {
    store.replace_roster(replacement)
    selection.show(:roster)
    @is_open = false
    return true
  }

  false
}

pub view Notices() {
  if rescue.has_text {
    <div class="notice alert danger" role="alert">
      <span>
        "The roster that was saved in this browser couldn't be read. If you have a backup, open it."
      </span>
      <button class="link" on.click={download_unreadable_text()}>"Download its text"</button>
      <button class="link" on.click={rescue.dismiss()}>"Dismiss"</button>
    </div>
  }
  if store.current.is_example {
    <div class="notice example">
      <span>
        "This team is made up. Open a red night to see who'd be called in vain, and try an exchange."
      </span>
      <button class="link" on.click={await replace_roster(Roster {}, "an empty one")}>
        "Start my own"
      </button>
      <button class="link" on.click={store.change(roster => roster.is_example = false)}>
        "Keep this one"
      </button>
    </div>
  }
}
