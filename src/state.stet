// The stored data, and the rules that every change to it follows.
import server/saved_state { Tx }
import server/store
import ./scoring { Policy }

pub type JobName = Text
  where is_job_name(it), "must be 1 to 200 bytes of printable text, and not . or .."

// Clients resolve "." and ".." in a URL, so a job with such a name could never be configured.
fn is_job_name(name: Str) -> Bool {
  1 <= name.size <= 200
    and name != "."
    and name != ".."
    and not name.chars.any(char => char.is_unsafe_to_print())
}

pub type State { pub jobs: store.Table<Text, Policy> = store.Table() }
pub State is store.Tables

pub const database = saved_state.Database<State>.new()

pub State is saved_state.Stored {
  keeps_members = true

  // This runs after every change, whichever route made it. If a rule is broken, nothing is saved.
  fn rules(_before: State, after: State, edit _tx: Tx) {
    State { jobs: _ } = after  // A new table won't compile until it's listed here.
  }
}
