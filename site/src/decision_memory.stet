// Remembers the changes that a decision has yet to be stopped for. The browser puts a half-written
// decision back after a reload, Back or a closed tab, so this has to last as long.
//
// A complaint's Memory may be in four places. The first of these that has one wins:
// 1. `unstored`, which takes over once the tab's storage refuses a write. Back restores the typing
//    even then.
// 2. The tab's storage, which outlasts a reload. Each tab has its own, and is stopped for itself.
// 3. A file on the device, for whichever tab opens the complaint next. It's read only as the form
//    opens, into the fourth place. It's a file since typing outlasts a crash, and text that was
//    stored just before one doesn't.
// 4. `since_opening`, which starts from the screen as it was opened. It's the only one that's
//    written until the decision is begun or stopped.
import json { Json }
import ../../src/remedies { Choice }
import ./decision_stop { Basis, Change }

// A change is pending until a press has been stopped for it.
data Memory { last_shown: Basis, pending: List<Change> = [] }

// Browsers have it stored under the older name.
Memory is Json { pending as "untold" }

// A change stays pending even if it's undone, since they may have written while it stood.
fn Memory.after_showing(self, shown: Basis) -> Memory {
  Memory {
    last_shown: shown,
    pending: Change.all.filter(it => @pending.has(it) or it.is_between(@last_shown, shown)),
  }
}

var unstored = Map<Text, Memory>()  // by the complaint's id

fn key_of(id: Str) -> Text { "begun decision {id}" }

fn kept_by_tab(id: Str) -> Memory? {
  @unstored.get(id) else json.try_decode<Memory>(try Storage.get(:session, key_of(id)))
}

fn kept_by_device(id: Str) -> Memory? {
  :found(file) = await Storage.get_file(key_of(id)) else return none
  json.try_decode<Memory>(try await Files.read_text(file))
}

action store_on_device(id: Text, text: Text?) {
  overlap if running

  file = text.map(it => Files.from_bytes("memory.json", "application/json", it.bytes))
  _ = await Storage.set_file(key_of(id), file)
}

fn keep(id: Str, memory: Memory) {
  text = json.encode(memory)
  store_on_device(id, text)
  if not Storage.set(:session, key_of(id), text) or @unstored.has(id) { @unstored[id] = memory }
}

// Call this once the decision is saved or given up.
pub fn forget(id: Str) {
  store_on_device(id, none)
  _ = Storage.set(:session, key_of(id), none)
  _ = @unstored.swap_remove(id)
}

// A decision is begun once anything in its form is ticked or typed.
pub helper following(id: Text, shown: Basis, is_begun: Bool) {
  // Only the task sets these. If a press did, the browser wouldn't put the form's typing back.
  var since_opening = Memory { last_shown: shown }
  pub var is_loaded = false

  fn latest() -> Memory { kept_by_tab(id) else @since_opening }

  // Only this follows `shown`, since a press that has waited would still have the old one.
  task follow_screen {
    restart on shown, is_begun

    if not @is_loaded and kept_by_tab(id) is none and await kept_by_device(id) is some(earlier) {
      @since_opening = earlier
    }

    @since_opening = latest().after_showing(shown)
    @is_loaded = true
    if is_begun or kept_by_tab(id) is not none { keep(id, @since_opening) }
  }

  pub fn pending_for(choice: Choice?) -> List<Change> {
    latest().pending.filter(it => it.stops(choice))
  }

  pub fn record_stop(changes: [Change]) {
    var memory = latest()
    memory.pending.retain(it => not changes.has(it))
    keep(id, memory)
  }
}
