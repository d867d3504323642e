// The routes by which an administrator sets up agencies and appoints their editors.
import error
import json { Json }
import server/http { Anyone, Request, Response, Staff }
import server/members { Members }
import server/verbs { Verbs }
import ./catalog { Agency, Name, Slug }
import ./state { Editor, State, database }

pub fn add_routes(edit router: http.Router<Text>) {
  router.read("GET /agencies", list)
  router.write("PUT /agencies/:agency", save)
  router.read("GET /agencies/:agency/editors", list_editors)
  router.write("PUT /agencies/:agency/editors/:name_or_id", appoint)
  router.write("DELETE /agencies/:agency/editors/:name_or_id", dismiss)
}

data AgencyView is Json { id: Text, name: Text }
data AgencyList is Json { agencies: List<AgencyView> }

fn list(_: Anyone, request: Request) -> AgencyList {
  database.read(request, state => {
    rows = state.agencies.all().to_list()
    AgencyList { agencies: rows.map(((id, row)) => AgencyView { id, name: row.name }) }
  })
}

data NamedAgency is Json { name: Name }

fn save(caller: Staff<Text>, request: Request, agency: Slug, body: NamedAgency) -> Response {
  database.write(request, caller, (state, _) => {
    state.agencies.put(agency, Agency { name: body.name })
    http.json_of(200, AgencyView { id: agency, name: body.name })
  })
}

data EditorList is Json { editors: List<Text> }

fn list_editors(_: Staff<Text>, request: Request, agency: Slug) -> EditorList {
  database.read(request, state => {
    _ = error.found(state.agencies.get(agency))
    EditorList { editors: state.editors.all().under(agency).values().map(editor => editor.name) }
  })
}

// An id goes first, since anyone can take another's id as their name. Anyone can take another's
// email address too, so `by_name` doesn't find a member by that.
fn appoint(caller: Staff<Text>, request: Request, agency: Slug, name_or_id: Str) -> Response {
  database.write(request, caller, (state, tx) => {
    _ = error.found(state.agencies.get(agency))
    member = tx.members.get(name_or_id)
      else tx.members.by_name(name_or_id)
      else fail no_such_member(name_or_id)
    state.editors.put((agency, member.id), Editor { name: member.name })
    http.empty(204)
  })
}

fn dismiss(caller: Staff<Text>, request: Request, agency: Slug, name_or_id: Str) -> Response {
  database.write(request, caller, (state, tx) => {
    id = find_editor(state, tx.members, agency, name_or_id) else fail no_such_member(name_or_id)
    state.editors.remove((agency, id))
    http.empty(204)
  })
}

// Returns the editor's id. It only looks among the agency's editors, so that the id of a member who
// isn't one can't hide a name that's listed.
fn find_editor(state: State, members: Members, agency: Str, name_or_id: Str) -> Text? {
  if state.editors.has((agency, name_or_id)) { return Text(name_or_id) }

  named = members.by_name(name_or_id)  // This also finds a name that's typed in another case.
  for row in state.editors.all().under(agency) {
    (_, id) = row.key()
    if row.value().name == name_or_id or id == named?.id { return id }
  }

  none
}

fn no_such_member(name_or_id: Str) -> error.Error {
  if not name_or_id.contains("@") { return error.not_found() }
  error.not_found("Anyone can sign up with an email address, so use the member's id instead.")
}
