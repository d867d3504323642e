// The routes by which an administrator sets up agencies and appoints their editors.
import error
import json { Json }
import server/http { Anyone, Request, Response, Staff }
import server/members { Members }
import server/verbs { Verbs }
import ./catalog { Agency, Name, Slug }
import ./state { Editor, State, database }

pub fn add_routes(edit router: http.Router<Text>) {
  router.read("GET /agencies", list)
  router.write("PUT /agencies/:agency", save)
  router.read("GET /agencies/:agency/editors", list_editors)
  router.write("PUT /agencies/:agency/editors/:name", appoint)
  router.write("DELETE /agencies/:agency/editors/:name", dismiss)
}

data AgencyView is Json { id: Text, name: Text }
data AgencyList is Json { agencies: List<AgencyView> }

fn list(_: Anyone, request: Request) -> AgencyList {
  database.read(request, state => {
    rows = state.agencies.all().to_list()
    AgencyList { agencies: rows.map(((id, row)) => AgencyView { id, name: row.name }) }
  })
}

data NamedAgency is Json { name: Name }

fn save(caller: Staff<Text>, request: Request, agency: Slug, body: NamedAgency) -> Response {
  database.write(request, caller, (state, _) => {
    state.agencies.put(agency, Agency { name: body.name })
    http.json_of(200, AgencyView { id: agency, name: body.name })
  })
}

data EditorList is Json { editors: List<Text> }

fn list_editors(_: Staff<Text>, request: Request, agency: Slug) -> EditorList {
  database.read(request, state => {
    _ = error.found(state.agencies.get(agency))
    EditorList { editors: state.editors.all().under(agency).values().map(editor => editor.name) }
  })
}

// `name` may be a member's id, which goes first, since anyone can take another's id as their name.
// Anyone can take another's email address too, so `by_name` doesn't find a member by that.
fn appoint(caller: Staff<Text>, request: Request, agency: Slug, name: Str) -> Response {
  database.write(request, caller, (state, tx) => {
    _ = error.found(state.agencies.get(agency))
    member = tx.members.get(name) else tx.members.by_name(name) else fail nobody_named(name)
    state.editors.put((agency, member.id), Editor { name: member.name })
    http.empty(204)
  })
}

fn dismiss(caller: Staff<Text>, request: Request, agency: Slug, name: Str) -> Response {
  database.write(request, caller, (state, tx) => {
    id = find_editor(state, tx.members, agency, name) else fail nobody_named(name)
    state.editors.remove((agency, id))
    http.empty(204)
  })
}

// Returns the editor's id. It only looks among the agency's editors, so that the id of a member who
// isn't one can't hide a name that's listed.
fn find_editor(state: State, members: Members, agency: Str, name: Str) -> Text? {
  if state.editors.has((agency, name)) { return Text(name) }

  named = members.by_name(name)  // This also finds a name that's typed in another case.
  for row in state.editors.all().under(agency) {
    (_, id) = row.key()
    if row.value().name == name or id == named?.id { return id }
  }

  none
}

fn nobody_named(name: Str) -> error.Error {
  if not name.contains("@") { return error.not_found() }
  error.not_found("Anyone can sign up with an email address, so use the member's id instead.")
}
