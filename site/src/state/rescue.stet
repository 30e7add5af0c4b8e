// A saved roster that can't be read may be the lead's only copy, so its text is kept for her.
import json
import storage
import ./saving

data Unreadable { text: Text, is_dismissed: Bool = false }
Unreadable is json.Json

// The text is kept here once something has taken its place. The roster's slot keeps a copy too, but
// not of what an earlier version saved.
live set_aside = storage.slot<Unreadable?>("unreadable", none, area: :unsent)

pub live has_text = saving.is_unreadable or @set_aside.value?.is_dismissed == false

// The newest text that couldn't be read.
pub fn newest_text() -> Text? {
  saving.read_again()
  @set_aside.read_again()
  if saving.is_unreadable { saving.unreadable_text() } else { @set_aside.value?.text }
}

// Sets aside what the next save would overwrite, or tries again if that failed last time.
pub fn keep_text() {
  if saving.is_unreadable and newest_text() is some(text) {
    @set_aside.set(Unreadable { text })
  } else if @set_aside.has_failed {
    @set_aside.set(@set_aside.value)
  }
}

pub fn dismiss() {
  text = newest_text() else return
  @set_aside.set(Unreadable { text, is_dismissed: true })
  if saving.is_unreadable and not @set_aside.has_failed { saving.overwrite_unreadable_text() }
}
