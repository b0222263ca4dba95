// What the server saves. Rows are held in memory, and each change is synced to a log on disk before
// the reply is sent.
import server/attachments
import server/members
import server/private_rows { Private }
import server/saved_state
import server/store
import ./roles { Role }
import ./rows/complaint { Complaint, ComplaintIndexes }
import ./rows/decision { Decision }
import ./rows/event { Event }
import ./rows/lot { Lot, LotIndexes }
import ./rows/note { Note }

part state_rules

// A form shows the message that follows each `where`.
pub type UserName = Text
  where not it.is_blank() and it.char_count() <= 100, "Enter a name of up to 100 characters."

pub type State {
  // By user id. Show these to others, and not email addresses.
  pub names: store.Table<Text, UserName> = store.Table(),
  pub lots: store.Table<Text, Lot, store.InMemory, LotIndexes> = store.Table(),  // by id
  pub complaints: store.Table<Text, Complaint, store.InMemory, ComplaintIndexes> = store.Table(),

  // By the complaint's id and their number, from 1.
  pub decisions: store.Table<(Text, Int), Decision> = store.Table(),

  // By the complaint's id and their own. These would hurt most to leak, so they're private.
  pub events: store.Table<(Text, Text), Private<Event>> = store.Table(),
  pub notes: store.Table<(Text, Text), Private<Note>> = store.Table(),
}

pub State is store.Tables

pub const database = saved_state.Database<State>.new()

// Users sign in with an email address that they've shown is theirs. Their session is in a cookie.
pub const store_options: saved_state.Options = saved_state.Options {
  members: members.Options {
    token_transport: :cookie,
    names: :confirmed_emails,
    // So that an admin who leaves can be removed by another. Any admin can then demote or disable
    // the rest, as README.md says.
    top_role: Role.admin.rank(),
  },

  // Anyone can join and attach files, so each account has a quota.
  files: attachments.Options { max_bytes_per_owner: 500_000_000, max_files_per_owner: 1_000 },
}
