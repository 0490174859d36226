// The stored data, and the rules that every change to it follows.
import server/saved_state { Tx }
import server/store
import ./access
import ./resources { Line, Reporter }

pub type State {
  pub reporters: store.Table<Text, Reporter> = store.Table(),
  pub lines: store.Table<Text, Line> = store.Table(),
}

pub State is store.Tables

pub const database = saved_state.Database<State>.new()

pub State is saved_state.Stored {
  // This runs after every change, whichever route made it. If a rule is broken, nothing is saved.
  fn rules(before: State, after: State, edit tx: Tx) {
    State { reporters, lines } = after  // A new table won't compile until it's listed here.

    has_same_setup = reporters.all_changes(before.reporters, (_, _, _) => false)
      and lines.all_changes(before.lines, (_, _, _) => false)
    tx.guard_rule("only the desk sets up the night", tx.role == access.desk_role or has_same_setup)

    tx.guard_rule(
      "the setup is within its quotas",
      reporters.size() <= 50 and lines.size() <= 50,
      message: "There can be at most 50 reporters and 50 lines.",
    )
  }
}
