// Who may do what. Handlers don't test the caller themselves.
import error
import server/saved_state { Tx }
import ./state { State, admin_role }

pub fn permit_editing(state: State, tx: Tx, agency: Str) {
  claim succeeds == state.editors.has((agency, tx.user_id))

  if not state.editors.has((agency, tx.user_id)) {
    fail error.forbidden("Only this agency's editors may do that.", code: "not_an_editor")
  }
}

// Any editor may add a kind of document, so as to ask for it. But all agencies share them, so only
// an administrator may rename one.
pub fn permit_naming_document(state: State, tx: Tx, document: Str) {
  if tx.role >= admin_role { return }
  if not state.is_any_editor(tx.user_id) {
    fail error.forbidden("Only an editor may add a kind of document.", code: "not_an_editor")
  }

  if state.documents.has(document) {
    fail error.conflict("Only an administrator may rename a document.", code: "document_exists")
  }
}
