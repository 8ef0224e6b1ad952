// Keeps the crew's log in the browser, and works out when a log could be lost. The page asks:
//
// - before it's left, or a file replaces the editor's draft, if there's unsaved work;
// - before it saves over a log that another tab has saved since this tab's work began.
import json { Json }
import storage

import ./rules/firing { Scale }

// A log is saved just as it was pasted.
pub data Pasted { text: Text = "", scale: Scale = :celsius }
Pasted is Json

const storage_key = "log"

live saved = storage.slot(storage_key, Pasted {})

// A log that was lit when the browser had no room to save it. It's still replayed.
var unsaved: Pasted? = none
pub live own_log = @unsaved else @saved.value

// What was stored when this tab's work began. It's the stored text, so that any other tab's save
// shows as a change, even one that this version of the page can't read.
var stored_before = ""

// The other tab's stored text that the crew was last warned of, since they opened the editor.
var warned_of: Text? = none
pub live is_warned = @warned_of is not none

// The crew's log as it was when the draft began.
live begun_from = @unsaved else json.try_decode<Pasted>(@stored_before) else Pasted {}

fn is_edited(draft: Pasted) -> Bool { draft != @begun_from and not draft.text.is_blank() }

pub fn has_unsaved_work(draft: Pasted) -> Bool { is_edited(draft) or @unsaved is not none }

// The editor is being opened. Gives the log to start it from, or none if its draft has edits.
pub fn begin_editing(draft: Pasted) -> Pasted? {
  @warned_of = none
  if is_edited(draft) { return none }

  // Work that was lit but not saved goes on from where it began.
  if @unsaved is none { @stored_before = read_stored() }
  @own_log
}

// Whether a save has to wait, since it would replace another tab's log that the crew hasn't been
// warned of. They're warned now, so the next try goes through unless that tab has saved again.
pub fn warns_before_saving() -> Bool {
  stored = read_stored()
  if stored == @stored_before or stored == @warned_of { return false }
  @warned_of = stored
  true
}

pub fn save(log: Pasted) {
  @saved.set(log)
  if @saved.has_failed {
    @unsaved = log
  } else {
    (@unsaved, @stored_before) = (none, read_stored())
  }
}

// Catches up with other tabs, and gives what a save would replace. The slot's value won't do, since
// it holds this tab's log even if saving that failed.
fn read_stored() -> Text {
  @saved.read_again()
  Storage.get(:local, storage_key) else ""
}
