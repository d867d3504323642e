// The routes for the kinds of document that the catalog knows.
import json { Json }
import server/http { Anyone, Request, Response, SignedIn }
import server/verbs { Verbs }
import ./access
import ./catalog { Document, Name, Slug }
import ./state { database }

pub fn add_routes(edit router: http.Router<Text>) {
  router.read("GET /documents", list)
  router.write("PUT /documents/:document", save)
}

data DocumentView is Json { id: Text, name: Text }
data DocumentList is Json { documents: List<DocumentView> }

fn list(_: Anyone, request: Request) -> DocumentList {
  database.read(request, state => {
    rows = state.documents.all().to_list()
    DocumentList { documents: rows.map(((id, row)) => DocumentView { id, name: row.name }) }
  })
}

data NamedDocument is Json { name: Name }

fn save(caller: SignedIn<Text>, request: Request, document: Slug, body: NamedDocument) -> Response {
  database.write(request, caller, (state, tx) => {
    access.permit_naming_document(state, tx, document)
    state.documents.put(document, Document { name: body.name })
    http.json_of(200, DocumentView { id: document, name: body.name })
  })
}
