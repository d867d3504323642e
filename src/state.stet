// The stored data, and the rules that every change to it follows.
import server/saved_state { Tx }
import server/store
import ./catalog { Agency, Document }

pub const admin_role = 1

pub data Editor { name: Text }
data EditorIndexes { member: store.Index<Text> }

EditorIndexes is store.Indexes<(Text, Text), Editor> {
  fn add_keys(edit self, key: (Text, Text), _editor: Editor) { @member.add(key.1) }
}

pub type State {
  pub documents: store.Table<Text, Document> = store.Table(),
  pub agencies: store.Table<Text, Agency> = store.Table(),
  // By agency and member.
  pub editors: store.Table<(Text, Text), Editor, store.InMemory, EditorIndexes> = store.Table(),
}

pub State is store.Tables

pub const database = saved_state.Database<State>.new()

pub fn State.is_any_editor(self, member: Str) -> Bool {
  @editors.count_by(it => it.member, member) > 0
}

// Deletes a removed member's rows. The library calls it as that member.
pub fn State.remove_member(edit self, edit tx: Tx, _member_id: Str) {
  // A new table won't compile until it's listed here.
  State { documents: _, agencies: _, editors: _ } = self
  for key in @editors.all_with_key(it => it.member, tx.user_id).keys() { @editors.remove(key) }
}

pub State is saved_state.Stored {
  keeps_members = true

  fn rules(before: State, after: State, edit tx: Tx) {
    // A new table won't compile until it's listed here.
    State { documents, agencies, editors } = after
    is_admin = tx.role >= admin_role

    // Other rows name documents, and rely on this.
    none_removed = documents.all_changes(before.documents, (_, _, now) => now is not none)
    tx.guard_rule("a kind of document is never removed", none_removed)

    tx.guard_rule(
      "there are at most 1,000 kinds of document",
      documents.size() <= 1_000,
      message: "The catalog has too many kinds of document.",
    )

    agencies_by_admin = agencies.all_changes(before.agencies, (_, _, _) => is_admin)
    tx.guard_rule("only an administrator changes an agency", agencies_by_admin)

    editors_by_admin = editors.all_changes(before.editors, ((_, member), _, now) => {
      is_admin or (now is none and member == tx.user_id)
    })

    tx.guard_rule("only an administrator appoints or dismisses an editor", editors_by_admin)
  }
}
