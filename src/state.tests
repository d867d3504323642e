// These tests break each rule in `State.rules` on purpose. The routes never do, so nothing else
// would notice if a rule were weakened or removed.

// Returns whether the rules let `user_id` make this edit. At the start, Eve edits for the registry,
// and Ann has a case that Cal follows, and an invitation open.
// Root is the administrator.
fn is_allowed(user_id: Str, make_edit: fn(edit State)) -> Bool {
  var before = State {}
  before.documents.put("birth", Document { name: "Birth certificate" })
  before.agencies.put("registry", Agency { name: "Registry" })
  before.editors.put(("registry", "eve"), Editor { name: "eve" })
  before.cases.put("ann", Private("ann", Case(["identity"])))
  before.followings.put(("ann", "cal"), Following { resident_name: "ann", caseworker_name: "cal" })
  before.invitations.put("ann", Invitation { code_hash: [0; 32], expires_at: Moment.epoch() + 1h })

  role = if user_id == "root" { admin_role } else { 0 }
  var after = copy before, tx = saved_state.fake_tx(user_id, Moment.epoch(), role)
  make_edit(edit after)
  saved_state.run_rules(before, after, edit tx)
  tx.broken_rule is none
}

fn add_documents(edit state: State, count: Int) {
  for i in 0..count { state.documents.put("{i}", Document { name: "A document" }) }
}

test "kinds of document are limited, and never removed" {
  expect is_allowed("root", state => add_documents(edit state, 999))
  expect not is_allowed("root", state => add_documents(edit state, 1_000))
  expect not is_allowed("root", state => state.documents.remove("birth"))
}

test "only an administrator changes an agency" {
  expect is_allowed("root", state => state.agencies.put("registry", Agency { name: "New" }))
  expect not is_allowed("eve", state => state.agencies.put("registry", Agency { name: "New" }))
}

test "only an administrator appoints or dismisses an editor, though one may leave" {
  ann = Editor { name: "ann" }
  expect is_allowed("root", state => state.editors.put(("registry", "ann"), ann))
  expect not is_allowed("ann", state => state.editors.put(("registry", "ann"), ann))
  expect not is_allowed("ann", state => state.editors.remove(("registry", "eve")))
  expect is_allowed("eve", state => state.editors.remove(("registry", "eve")))
}

fn add_procedures(edit state: State, agency: Str, count: Int) {
  procedure = Procedure { name: "Copy", issues: "birth", fee: 0, wait_days: 0, accepts: [[]] }
  for i in 0..count { state.procedures.put((agency, "{i}"), procedure) }
}

test "only its editors change an agency's procedures" {
  expect is_allowed("eve", state => add_procedures(edit state, "registry", 1))
  expect not is_allowed("eve", state => add_procedures(edit state, "police", 1))
  expect not is_allowed("root", state => add_procedures(edit state, "registry", 1))
}

test "only its editors change an agency's calendar" {
  mondays = Calendar { open_on: [:mon] }
  expect is_allowed("eve", state => state.calendars.put("registry", mondays))
  expect not is_allowed("eve", state => state.calendars.put("police", mondays))
  expect not is_allowed("root", state => state.calendars.put("registry", mondays))
}

test "there are at most 10,000 combinations" {
  expect is_allowed("eve", state => add_procedures(edit state, "registry", 10_000))
  expect not is_allowed("eve", state => add_procedures(edit state, "registry", 10_001))
}

test "only its resident changes a case" {
  anns = Private("ann", Case(["birth"]))
  expect is_allowed("ann", state => state.cases.put("ann", anns))
  expect not is_allowed("root", state => state.cases.put("ann", anns))
  expect not is_allowed("bo", state => state.cases.put("bo", anns))
}

test "only its resident invites anyone to a case" {
  invitation = Invitation { code_hash: [1; 32], expires_at: Moment.epoch() + 1h }
  expect is_allowed("ann", state => state.invitations.put("ann", invitation))
  expect not is_allowed("bo", state => state.invitations.put("ann", invitation))
  expect not is_allowed("bo", state => state.invitations.remove("ann"))
}

fn follow(edit state: State, resident: Str, caseworker: Str, uses_invitation: Bool) {
  row = Following { resident_name: resident, caseworker_name: caseworker }
  state.followings.put((resident, caseworker), row)
  if uses_invitation { state.invitations.remove(resident) }
}

test "following a case uses up an invitation to it" {
  expect is_allowed("bo", state => follow(edit state, "ann", "bo", true))
  expect not is_allowed("bo", state => follow(edit state, "ann", "bo", false))
  expect not is_allowed("bo", state => follow(edit state, "eve", "bo", true))
  expect not is_allowed("ann", state => follow(edit state, "ann", "bo", true))
}

test "a case has at most 20 caseworkers" {
  others = each(19, 20)
  var before = State {}
  before.invitations.put("ann", Invitation { code_hash: [0; 32], expires_at: Moment.epoch() + 1h })
  for i in 0..others { follow(edit before, "ann", "{i}", false) }

  var after = copy before, tx = saved_state.fake_tx("bo", Moment.epoch(), 0)
  follow(edit after, "ann", "bo", true)
  saved_state.run_rules(before, after, edit tx)
  expect (tx.broken_rule is none) == (others == 19)
}

test "only its resident removes a case's caseworker, and that cancels its invitation" {
  expect is_allowed("ann", state => state.remove_caseworker("ann", "cal"))
  expect is_allowed("cal", state => state.followings.remove(("ann", "cal")))
  expect not is_allowed("ann", state => state.followings.remove(("ann", "cal")))
  expect not is_allowed("bo", state => state.followings.remove(("ann", "cal")))
}

test "deleting a case ends its invitation and all following" {
  (ends_invitation, ends_following) = (each(true, false), each(true, false))
  is_deleted = is_allowed("ann", state => {
    state.cases.remove("ann")
    if ends_invitation { state.invitations.remove("ann") }
    if ends_following { state.followings.remove(("ann", "cal")) }
  })

  expect is_deleted == (ends_invitation and ends_following)
}
