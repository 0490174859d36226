// The stored data, and the rules that every change to it follows.
import server/saved_state { Tx }
import server/store
import ./access
import ./reporter { Reporter }

pub type State { pub reporters: store.Table<Text, Reporter> = store.Table() }
pub State is store.Tables

pub const database = saved_state.Database<State>.new()

pub State is saved_state.Stored {
  // This runs after every change, whichever route made it. If a rule is broken, nothing is saved.
  fn rules(before: State, after: State, edit tx: Tx) {
    State { reporters } = after  // A new table won't compile until it's listed here.

    is_desk = tx.role == access.desk_role
    tx.guard_rule(
      "only the desk sets up the night",
      is_desk or reporters.all_changes(before.reporters, (_, _, _) => false),
    )
    tx.guard_rule(
      "there are at most 50 reporters",
      reporters.size() <= 50,
      message: "There can be at most 50 reporters.",
    )
  }
}
