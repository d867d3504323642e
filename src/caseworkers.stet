// The routes by which a resident invites a caseworker, and by which the caseworker follows along.
// An invitation is a code and not a name, so a typing slip can't show a case to a stranger.
import error
import json { Json }
import sha256
import time { Date }
import server/auth
import server/http { Request, Response, SignedIn }
import server/members { Members }
import server/saved_state { Tx }
import server/verbs { Verbs }
import ./access
import ./advice { Advice }
import ./calendar
import ./case_view { CaseView }
import ./cases
import ./state { Following, Invitation, State, database }

const invitation_lifetime = 24h * 7

pub fn add_routes(edit router: http.Router<Text>) {
  router.write("POST /case/invitation", invite)
  router.write("DELETE /case/invitation", cancel_invitation)
  router.read("GET /case/caseworkers", list_caseworkers)
  router.write("DELETE /case/caseworkers/:caseworker", remove_caseworker)

  router.write("POST /following", accept)
  router.read("GET /following", list_residents)
  router.read("GET /following/:resident", show_case)
  router.with(cases.plan_limits, group => group.read("GET /following/:resident/plan", show_plan))
  router.write("DELETE /following/:resident", stop_following)
}

data Invited is Json { expires_at: Moment }

fn invite(caller: SignedIn<Text>, request: Request) -> Response {
  code = auth.new_token()
  response = database.write(request, caller, (state, tx) => {
    _ = cases.load(state, tx)
    expires_at = tx.now + invitation_lifetime
    state.invitations.put(tx.user_id, Invitation { code_hash: code.hash, expires_at })
    http.json_of(201, Invited { expires_at })
  })

  response.with_token("code", code)
}

fn cancel_invitation(caller: SignedIn<Text>, request: Request) -> Response {
  database.write(request, caller, (state, tx) => {
    _ = error.found(state.invitations.get(tx.user_id))
    state.invitations.remove(tx.user_id)
    http.empty(204)
  })
}

pub data Person is Json { id: Text, name: Text }
data Caseworkers is Json { caseworkers: List<Person> }

fn list_caseworkers(caller: SignedIn<Text>, request: Request) -> Caseworkers {
  database.read(request, state => {
    rows = state.followings.all().under(caller.id)
    Caseworkers {
      caseworkers: rows.map(row => Person { id: row.key().1, name: row.value().caseworker_name }),
    }
  })
}

fn remove_caseworker(caller: SignedIn<Text>, request: Request, caseworker: Str) -> Response {
  database.write(request, caller, (state, tx) => {
    claim if succeeds { not state.followings.has((tx.user_id, caseworker)) }

    _ = error.found(state.followings.get((tx.user_id, caseworker)))
    state.remove_caseworker(tx.user_id, caseworker)
    http.empty(204)
  })
}

data Acceptance is Json { code: Text }

fn accept(caller: SignedIn<Text>, request: Request, acceptance: Acceptance) -> Response {
  code_hash = sha256.sha256(acceptance.code)
  database.write(request, caller, (state, tx) => {
    (resident, invitation) = error.found(state.invitations.find(it => it.code_hash, code_hash))
    if tx.now >= invitation.expires_at { fail error.not_found() }
    if resident == tx.user_id {
      fail error.conflict("That's your own case.", code: "own_case")
    }

    following = Following {
      resident_name: name_of(tx, resident),
      caseworker_name: name_of(tx, tx.user_id),
    }

    state.invitations.remove(resident)
    state.followings.put((resident, tx.user_id), following)
    http.json_of(201, Person { id: resident, name: following.resident_name })
  })
}

// This gets 404 for a resident who has just left, and whose rows are about to be deleted.
fn name_of(tx: Tx, member: Str) -> Text { error.found(tx.members.get(member)).name }

pub data Residents is Json { residents: List<Person> }

fn list_residents(caller: SignedIn<Text>, request: Request) -> Residents {
  members = database.members()
  database.read(request, state => residents_of(state, members, caller))
}

fn show_case(caller: SignedIn<Text>, resident: Str) -> CaseView {
  today = calendar.date_at(Clock.now())
  followed_case(database.state(), database.members(), caller, resident, today)
}

fn show_plan(caller: SignedIn<Text>, request: Request, resident: Str) -> Advice {
  (members, today) = (database.members(), calendar.date_at(Clock.now()))
  database.read(request, state => followed_plan(state, members, caller, resident, today))
}

pub fn residents_of(state: State, members: Members, caller: SignedIn<Text>) -> Residents {
  rows = state.followings.all_with_key(it => it.caseworker, caller.id)
  people = rows.map(row => Person { id: row.key().0, name: row.value().resident_name })
  Residents {
    residents: people.filter(person => access.may_follow(state, members, caller.id, person.id)),
  }
}

pub fn followed_case(
  state: State,
  members: Members,
  caller: SignedIn<Text>,
  resident: Str,
  today: Date,
) -> CaseView {
  viewer = access.follower_for(state, members, caller, resident)
  case_view.of_case(access.case_of(state, viewer), today)
}

pub fn followed_plan(
  state: State,
  members: Members,
  caller: SignedIn<Text>,
  resident: Str,
  today: Date,
) -> Advice {
  viewer = access.follower_for(state, members, caller, resident)
  advice.advise(state, access.case_of(state, viewer), today)
}

fn stop_following(caller: SignedIn<Text>, request: Request, resident: Str) -> Response {
  database.write(request, caller, (state, tx) => {
    _ = error.found(state.followings.get((resident, tx.user_id)))
    state.followings.remove((resident, tx.user_id))
    http.empty(204)
  })
}
