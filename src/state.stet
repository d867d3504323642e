// The stored data, and the rules that every change to it follows.
import error
import server/private_rows { Private }
import server/saved_state { Tx }
import server/store
import ./calendar { Calendar, always_open }
import ./casefile { Case }
import ./catalog { Agency, Document, Procedure }

pub const admin_role = 1

pub data Editor { name: Text }
data EditorIndexes { member: store.Index<Text> }

EditorIndexes is store.Indexes<(Text, Text), Editor> {
  fn add_keys(edit self, key: (Text, Text), _editor: Editor) { @member.add(key.1) }
}

pub data Invitation { code_hash: [u8; 32], expires_at: Moment }
pub data InvitationIndexes { code_hash: store.Index<[u8; 32]> }

pub InvitationIndexes is store.Indexes<Text, Invitation> {
  fn add_keys(edit self, _resident: Text, row: Invitation) { @code_hash.add_unique(row.code_hash) }
}

pub data Following { resident_name: Text, caseworker_name: Text }
pub data FollowingIndexes { caseworker: store.Index<Text> }

pub FollowingIndexes is store.Indexes<(Text, Text), Following> {
  fn add_keys(edit self, key: (Text, Text), _row: Following) { @caseworker.add(key.1) }
}

pub type State {
  pub documents: store.Table<Text, Document> = store.Table(),
  pub agencies: store.Table<Text, Agency> = store.Table(),
  // By agency, for those that have set one.
  pub calendars: store.Table<Text, Calendar> = store.Table(),
  // By agency and member.
  pub editors: store.Table<(Text, Text), Editor, store.InMemory, EditorIndexes> = store.Table(),
  // By agency and procedure.
  pub procedures: store.Table<(Text, Text), Procedure> = store.Table(),
  // By resident. Each has one case, so that two plans can't count on the same original.
  pub cases: store.Table<Text, Private<Case>> = store.Table(),
  // By resident. A new invitation replaces the last, so no forgotten code stays in force.
  pub invitations: store.Table<Text, Invitation, store.InMemory, InvitationIndexes> = store.Table(),
  // By resident and caseworker.
  pub followings: store.Table<(Text, Text), Following, store.InMemory, FollowingIndexes> =
    store.Table(),
}

pub State is store.Tables

pub const database = saved_state.Database<State>.new()

pub fn State.is_any_editor(self, member: Str) -> Bool {
  @editors.count_by(it => it.member, member) > 0
}

// Fails with 400 if a request's `field` names a document that the catalog doesn't have.
pub fn State.check_document(self, field: Str, document: Str) {
  _ = error.check_field(field, @documents.get(document), "isn't a known kind of document")
}

pub fn State.document_name(self, document: Str) -> Text {
  @documents.get(document)?.name else panic("a kind of document is never removed")
}

// An agency that has set no calendar is open every day.
pub spec fn State.published_calendar(self, agency: Str) -> Calendar {
  @calendars.row(agency) else always_open
}

pub fn State.calendar_of(self, agency: Str) -> Calendar {
  claim result == @published_calendar(agency)

  @calendars.get(agency) else always_open
}

pub fn State.remove_caseworker(edit self, resident: Str, caseworker: Str) {
  @followings.remove((resident, caseworker))

  // They may have been given that code too, and could come back with it.
  @invitations.remove(resident)
}

// Those who followed this case don't get to see a later one.
pub fn State.remove_case(edit self, resident: Str) {
  @cases.remove(resident)
  @invitations.remove(resident)
  _ = @followings.remove_range(:under(resident))
}

// Deletes a removed member's rows. The library calls it as that member.
pub fn State.remove_member(edit self, edit tx: Tx, _member_id: Str) {
  // A new table won't compile until it's listed here.
  State {
    documents: _,
    agencies: _,
    calendars: _,
    editors: _,
    procedures: _,
    cases: _,
    invitations: _,
    followings: _,
  } = self

  for key in @editors.all_with_key(it => it.member, tx.user_id).keys() { @editors.remove(key) }
  for key in @followings.all_with_key(it => it.caseworker, tx.user_id).keys() {
    @followings.remove(key)
  }

  @remove_case(tx.user_id)
}

// Nobody follows or is invited to a case that isn't open, so a new case starts with no followers.
spec fn State.shares_only_open_cases(self) -> Bool {
  every resident: Text {
    if @cases.row(resident) is none {
      @invitations.row(resident) is none
        and every caseworker: Text { @followings.row((resident, caseworker)) is none }
    }
  }
}

pub proof fn new_state_shares_nothing() { claim State {}.shares_only_open_cases() }

pub State is saved_state.Stored {
  keeps_members = true

  fn rules(before: State, after: State, edit tx: Tx) {
    // A new table won't compile until it's listed here.
    State { documents, agencies, calendars, editors, procedures, cases, invitations, followings } =
      after
    is_admin = tx.role >= admin_role

    // Other rows name documents, and rely on this.
    none_removed = documents.all_changes(before.documents, (_, _, now) => now is not none)
    tx.guard_rule("a kind of document is never removed", none_removed)

    tx.guard_rule(
      "there are at most 1,000 kinds of document",
      documents.size() <= 1_000,
      message: "The catalog has too many kinds of document.",
    )

    agencies_by_admin = agencies.all_changes(before.agencies, (_, _, _) => is_admin)
    tx.guard_rule("only an administrator changes an agency", agencies_by_admin)

    editors_by_admin = editors.all_changes(before.editors, ((_, member), _, now) => {
      is_admin or (now is none and member == tx.user_id)
    })

    tx.guard_rule("only an administrator appoints or dismisses an editor", editors_by_admin)

    by_own_editors = procedures.all_changes(before.procedures, ((agency, _), _, _) => {
      before.editors.has((agency, tx.user_id))
    })

    kept_by_own_editors =
      tx.keeps_rule("only its editors change an agency's procedures", by_own_editors)
    proved require kept_by_own_editors

    own_calendar = calendars.all_changes(before.calendars, (agency, _, _) => {
      before.editors.has((agency, tx.user_id))
    })

    kept_own_calendar = tx.keeps_rule("only its editors change an agency's calendar", own_calendar)
    proved require kept_own_calendar

    // Every plan reads the whole catalog, so this bounds that work.
    within_limit = procedures.total_change(before.procedures, row => row.accepts.size) <= 0
      or procedures.all().map(row => row.value().accepts.size).sum() <= 10_000
    tx.guard_rule(
      "there are at most 10,000 combinations",
      within_limit,
      message: "The catalog has too many combinations of proof.",
    )

    only_own_case = cases.all_changes(before.cases, (resident, _, now) => {
      resident == tx.user_id and (now?.owner else resident) == resident
    })

    kept_only_own_case = tx.keeps_rule("only its resident changes a case", only_own_case)
    proved require kept_only_own_case

    own_invitation = invitations.all_changes(before.invitations, (resident, _, now) => {
      resident == tx.user_id or (now is none and followings.has((resident, tx.user_id)))
    })

    kept_own_invitation =
      tx.keeps_rule("only its resident invites anyone to a case", own_invitation)
    proved require kept_own_invitation

    was_invited = followings.all_changes(before.followings, ((resident, caseworker), _, now) => {
      now is none
        or (caseworker == tx.user_id
          and before.invitations.get(resident) is some(invitation)
          and tx.now < invitation.expires_at
          and not invitations.has(resident))
    })

    kept_was_invited = tx.keeps_rule("following a case uses up an invitation to it", was_invited)
    proved require kept_was_invited

    no_way_back = followings.all_changes(before.followings, ((resident, caseworker), _, now) => {
      now is not none
        or caseworker == tx.user_id
        or (resident == tx.user_id and not invitations.has(resident))
    })

    kept_no_way_back = tx.keeps_rule(
      "only its resident removes a case's caseworker, and that cancels its invitation",
      no_way_back,
    )
    proved require kept_no_way_back

    left_nothing = cases.all_changes(before.cases, (resident, _, now) => {
      now is not none or (followings.count_under(resident) == 0 and not invitations.has(resident))
    })

    kept_left_nothing =
      tx.keeps_rule("deleting a case ends its invitation and all following", left_nothing)
    proved require kept_left_nothing

    if not tx.skips_proof {
      proved require if before.shares_only_open_cases() { after.shares_only_open_cases() }
    }

    has_room = followings.all_changes(
      before.followings,
      ((resident, _), _, _) => followings.count_under(resident) <= 20,
    )
    tx.guard_rule(
      "a case has at most 20 caseworkers",
      has_room,
      message: "The case has too many caseworkers.",
    )
  }
}
