// Who may do what. Handlers don't test the caller themselves.
import error
import server/http
import server/members { Members }
import server/private_rows { Reader }
import server/saved_state { Tx }
import ./casefile { Case }
import ./state { State, admin_role }

pub fn permit_editing(state: State, tx: Tx, agency: Str) {
  claim succeeds == state.editors.has((agency, tx.user_id))

  if not state.editors.has((agency, tx.user_id)) {
    fail error.forbidden("Only this agency's editors may do that.", code: "not_an_editor")
  }
}

// Any editor may add a kind of document, so as to ask for it. But all agencies share them, so only
// an administrator may rename one.
pub fn permit_naming_document(state: State, tx: Tx, document: Str) {
  if tx.role >= admin_role { return }
  if not state.is_any_editor(tx.user_id) {
    fail error.forbidden("Only an editor may add a kind of document.", code: "not_an_editor")
  }

  if state.documents.has(document) {
    fail error.conflict("Only an administrator may rename a document.", code: "document_exists")
  }
}

// Leave to read one resident's case. The field is private, so handlers can't make one up.
pub check Viewer { reader: Reader }

pub fn viewer_for(caller: http.SignedIn<Text>) -> Viewer {
  claim result.reader.owner == caller.id

  Viewer { reader: private_rows.read_as(caller.id) }
}

// Who a change is for, which a handler can't set.
pub fn writer_for(tx: Tx) -> Viewer {
  claim result.reader.owner == tx.user_id

  Viewer { reader: private_rows.read_as(tx.user_id) }
}

// A resident's rows are deleted a little after their account is, so this asks about both.
pub fn may_follow(state: State, members: Members, caseworker: Str, resident: Str) -> Bool {
  state.followings.has((resident, caseworker)) and members.get(resident) is not none
}

// A case that the caller doesn't follow gets 404, as if it didn't exist.
pub fn follower_for(
  state: State,
  members: Members,
  caller: http.SignedIn<Text>,
  resident: Str,
) -> Viewer {
  claim succeeds
    == (state.followings.has((resident, caller.id)) and members.get(resident) is not none)
  claim if succeeds { result.reader.owner == resident }

  if not may_follow(state, members, caller.id, resident) { fail error.not_found() }
  Viewer { reader: private_rows.read_as(resident) }
}

pub fn case_of(state: State, viewer: Viewer) -> Case {
  stored = state.cases.get(viewer.reader.owner) else fail error.not_found("No case is open.")
  stored.read(viewer.reader) else panic("a case is stored under its owner")
}
