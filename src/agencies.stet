// The routes by which an administrator sets up agencies and appoints their editors.
import error
import json { Json }
import server/http { Anyone, Request, Response, Staff }
import server/verbs { Verbs }
import ./catalog { Agency, Name, Slug }
import ./state { Editor, database }

pub fn add_routes(edit router: http.Router<Text>) {
  router.read("GET /agencies", list)
  router.write("PUT /agencies/:agency", save)
  router.read("GET /agencies/:agency/editors", list_editors)
  router.write("PUT /agencies/:agency/editors/:name", appoint)
  router.write("DELETE /agencies/:agency/editors/:name", dismiss)
}

data AgencyView is Json { id: Text, name: Text }
data AgencyList is Json { agencies: List<AgencyView> }

fn list(_: Anyone, request: Request) -> AgencyList {
  database.read(request, state => {
    rows = state.agencies.all().to_list()
    AgencyList { agencies: rows.map(((id, row)) => AgencyView { id, name: row.name }) }
  })
}

data NamedAgency is Json { name: Name }

fn save(caller: Staff<Text>, request: Request, agency: Slug, body: NamedAgency) -> Response {
  database.write(request, caller, (state, _) => {
    state.agencies.put(agency, Agency { name: body.name })
    http.json_of(200, AgencyView { id: agency, name: body.name })
  })
}

data EditorList is Json { editors: List<Text> }

fn list_editors(_: Staff<Text>, request: Request, agency: Slug) -> EditorList {
  database.read(request, state => {
    _ = error.found(state.agencies.get(agency))
    EditorList { editors: state.editors.all().under(agency).values().map(editor => editor.name) }
  })
}

fn appoint(caller: Staff<Text>, request: Request, agency: Slug, name: Str) -> Response {
  database.write(request, caller, (state, tx) => {
    _ = error.found(state.agencies.get(agency))
    member = error.found(tx.members.by_name(name))
    state.editors.put((agency, member.id), Editor { name: member.name })
    http.empty(204)
  })
}

fn dismiss(caller: Staff<Text>, request: Request, agency: Slug, name: Str) -> Response {
  database.write(request, caller, (state, tx) => {
    member = error.found(tx.members.by_name(name))
    _ = error.found(state.editors.get((agency, member.id)))
    state.editors.remove((agency, member.id))
    http.empty(204)
  })
}
