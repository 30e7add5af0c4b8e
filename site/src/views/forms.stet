// How the person's form and the system's form check and save what's been entered.
import unicode
import ../rules/names { name_problem }
import ../rules/roster { Outdated, Roster }
import ../state/store
import ./words

// Why a form can't be saved. A form names only its first problem.
pub data Problem { message: Text }

pub fn checked_name(name: Str, taken: [Text]) -> Text {
  if name_problem(name, taken) is some(message) { fail Problem { message } }
  unicode.trim(name)
}

// `name` is that of the person or the system, as the lead knew it when she opened the form.
pub fn save_edit(name: Str, make_change: pure fn(edit Roster) fails Outdated) {
  store.change(make_change) catch _ {
    fail Problem { message: "{words.outdated(name)} Cancel, and edit again." }
  }
}
