// The stored data, and the rules that every change to it follows.
import server/saved_state { Tx }
import server/store
import ./catalog { Document }

pub const admin_role = 1

pub type State { pub documents: store.Table<Text, Document> = store.Table() }
pub State is store.Tables

pub const database = saved_state.Database<State>.new()

pub State is saved_state.Stored {
  keeps_members = true

  fn rules(before: State, after: State, edit tx: Tx) {
    // A new table won't compile until it's listed here.
    State { documents } = after

    // Other rows name documents, and rely on this.
    none_removed = documents.all_changes(before.documents, (_, _, now) => now is not none)
    tx.guard_rule("a kind of document is never removed", none_removed)

    tx.guard_rule(
      "there are at most 1,000 kinds of document",
      documents.size() <= 1_000,
      message: "The catalog has too many kinds of document.",
    )
  }
}
