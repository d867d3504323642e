// The routes by which editors record what their agency asks for.
import error
import format
import json { Json }
import server/http { Anyone, Request, Response, SignedIn }
import server/verbs { Verbs }
import ./access
import ./catalog { Procedure, Slug }
import ./state { database }

pub fn add_routes(edit router: http.Router<Text>) {
  router.read("GET /agencies/:agency/procedures", list)
  router.write("DELETE /agencies/:agency/procedures/:procedure", withdraw)
  router.with(http.Options { max_body: 1 << 19 }, group => {
    // allow(mass-assignment): an editor sets every field of a procedure.
    group.write("PUT /agencies/:agency/procedures/:procedure", save)
  })
}

data ProcedureView is Json { id: Text, terms: format.Flat<Procedure> }
data ProcedureList is Json { procedures: List<ProcedureView> }

fn view(id: Str, terms: Procedure) -> ProcedureView {
  ProcedureView { id, terms: format.Flat(terms) }
}

fn list(_: Anyone, request: Request, agency: Slug) -> ProcedureList {
  database.read(request, state => {
    _ = error.found(state.agencies.get(agency))
    rows = state.procedures.all().under(agency).to_list()
    ProcedureList { procedures: rows.map((((_, id), terms)) => view(id, terms)) }
  })
}

fn save(
  caller: SignedIn<Text>,
  request: Request,
  agency: Slug,
  procedure: Slug,
  terms: Procedure,
) -> Response {
  database.write(request, caller, (state, tx) => {
    access.permit_editing(state, tx, agency)
    state.check_document("issues", terms.issues)
    for i, proofs in terms.accepts {
      for j, proof in proofs {
        state.check_document("accepts[{i}][{j}].document", proof.document)
      }
    }

    state.procedures.put((agency, procedure), terms)
    http.json_of(200, view(procedure, terms))
  })
}

fn withdraw(caller: SignedIn<Text>, request: Request, agency: Slug, procedure: Slug) -> Response {
  database.write(request, caller, (state, tx) => {
    access.permit_editing(state, tx, agency)
    _ = error.found(state.procedures.get((agency, procedure)))
    state.procedures.remove((agency, procedure))
    http.empty(204)
  })
}
