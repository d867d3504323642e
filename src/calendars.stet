// The routes by which editors record when their agency is open.
import error
import server/http { Anyone, Request, Response, SignedIn }
import server/verbs { Verbs }
import ./access
import ./calendar { Calendar }
import ./catalog { Slug }
import ./state { database }

pub fn add_routes(edit router: http.Router<Text>) {
  router.read("GET /agencies/:agency/calendar", show)

  // allow(mass-assignment): an editor sets every field of a calendar.
  router.write("PUT /agencies/:agency/calendar", save)
}

fn show(_: Anyone, request: Request, agency: Slug) -> Calendar {
  database.read(request, state => {
    _ = error.found(state.agencies.get(agency))
    state.calendar_of(agency)
  })
}

fn save(caller: SignedIn<Text>, request: Request, agency: Slug, new: Calendar) -> Response {
  database.write(request, caller, (state, tx) => {
    access.permit_editing(state, tx, agency)
    state.calendars.put(agency, new)
    http.json_of(200, new)
  })
}
