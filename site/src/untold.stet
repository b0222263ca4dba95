// Remembers the changes that a manager has yet to be stopped for. One that comes while they write
// is easily missed. The browser puts a half-written decision back after a reload, Back or a closed
// tab, so these are kept in the browser too.
import codec
import json { Json }
import sha256
import ../../share/money { Amount }
import ../../src/case_file { CaseFile }
import ../../src/history { ShownEvent }

pub type Change = docket | refund | buyers_lines

// All that a screen shows which can stop a decision. A docket may take megabytes, so this has only
// its hash. A history only grows, so a count is enough.
pub data Basis { docket_hash: Text, available: Amount?, buyers_lines: Int }

pub fn basis_of(file: CaseFile, events: [ShownEvent]) -> Basis {
  Basis {
    docket_hash: codec.hex(sha256.sha256(json.encode(file.docket))),
    available: file.offer?.available,
    buyers_lines: events.count(it => it.is_buyers),
  }
}

fn Change.is_between(self, was: Basis, now: Basis) -> Bool {
  match self {
    :docket => was.docket_hash != now.docket_hash
    :refund => was.available != now.available
    :buyers_lines => was.buyers_lines != now.buyers_lines
  }
}

data Memory { last_shown: Basis, untold: List<Change> = [] }
Memory is Json

// A change stays untold even if it's undone, since they may have written while it stood.
fn Memory.after_showing(self, shown: Basis) -> Memory {
  Memory {
    last_shown: shown,
    untold: Change.all.filter(it => @untold.has(it) or it.is_between(@last_shown, shown)),
  }
}

// Back puts typing back even if the browser refuses to store anything. This is by complaint.
var unstored = Map<Text, Memory>()

fn key_of(id: Str) -> Text { "begun decision {id}" }

fn kept_by_tab(id: Str) -> Memory? {
  @unstored.get(id) else json.try_decode<Memory>(try Storage.get(:session, key_of(id)))
}

// This copy is for whichever tab opens the complaint next. It's a file since typing outlasts a
// crash, and text that was stored just before one doesn't.
fn kept_by_device(id: Str) -> Memory? {
  :found(file) = await Storage.get_file(key_of(id)) else return none
  json.try_decode<Memory>(try await Files.read_text(file))
}

action store_on_device(id: Text, text: Text?) {
  overlap if running

  file = text.map(it => Files.from_bytes("memory.json", "application/json", it.bytes))
  _ = await Storage.set_file(key_of(id), file)
}

fn keep(id: Str, memory: Memory) {
  text = json.encode(memory)
  store_on_device(id, text)
  if not Storage.set(:session, key_of(id), text) or @unstored.has(id) { @unstored[id] = memory }
}

// Call this once the decision is saved or given up.
pub fn forget(id: Str) {
  store_on_device(id, none)
  _ = Storage.set(:session, key_of(id), none)
  _ = @unstored.swap_remove(id)
}

// Until the decision is begun, this goes by the screen as it was opened, and keeps nothing.
pub helper changes(id: Text, shown: Basis, is_begun: Bool) {
  // Only the task sets these. If a press did, the browser wouldn't put the form's typing back.
  var since_opening = Memory { last_shown: shown }
  pub var is_loaded = false

  fn latest() -> Memory { kept_by_tab(id) else @since_opening }

  // Only this follows `shown`, since a press that has waited would still have the old one.
  task follow_screen {
    restart on shown, is_begun

    if not @is_loaded and kept_by_tab(id) is none and await kept_by_device(id) is some(earlier) {
      @since_opening = earlier
    }

    @since_opening = latest().after_showing(shown)
    @is_loaded = true
    if is_begun or kept_by_tab(id) is not none { keep(id, @since_opening) }
  }

  pub fn among(kinds: [Change]) -> List<Change> { latest().untold.filter(it => kinds.has(it)) }

  pub fn count_as_told(told: [Change]) {
    var memory = latest()
    memory.untold.retain(it => not told.has(it))
    keep(id, memory)
  }
}
