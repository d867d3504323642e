// The routes for the kinds of document that the catalog knows.
import json { Json }
import server/http { Request, Response, Staff }
import server/verbs { Verbs }
import ./catalog { Document, Name, Slug }
import ./state { database }

pub fn add_routes(edit router: http.Router<Text>) { router.write("PUT /documents/:document", save) }

data NamedDocument is Json { name: Name }
data DocumentView is Json { id: Text, name: Text }

fn save(caller: Staff<Text>, request: Request, document: Slug, body: NamedDocument) -> Response {
  database.write(request, caller, (state, _) => {
    state.documents.put(document, Document { name: body.name })
    http.json_of(200, DocumentView { id: document, name: body.name })
  })
}
