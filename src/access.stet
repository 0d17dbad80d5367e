// Who is calling, and which rows they may reach. A statement takes each table from one of these
// functions, and the library adds the owner's condition, so a handler can't forget it.

import error
import json { Json }
import keys
import sql { Row }
import server/auth
import server/db { Tx }
import server/http { MaybeStaff, SignedIn, Staff }
import server/row_ids { Id }
import server/tables
import server/verbs
import ./axis { Length, Millimetres, Stretch }
import ./defects { Score }
import ./pay { CentsPerMetre }

// ## Callers

// In order of rank, since the library knows a role by its number. Reviewers and admins are the
// city's staff, so a handler that takes a `Staff` is for either.
pub type Role = contractor | reviewer | admin
pub Role is Json
pub Role is Row

// The first migration adds this account, which is an admin.
pub const first_admin_id = 1

// Whose token a request has. The hash is none for ADMIN_TOKEN, which isn't stored.
pub type User { pub readonly account_id: Int, token_hash: [u8; 32]? }

fn User.id_text(self) -> Text { "{@account_id}" }

data TokenOwner is Row { id: Int, role: Role }

// The first admin's token is a setting. Every other is stored, as its hash.
pub fn sign_in(request: http.SignInRequest, admin_token: keys.Key) -> auth.SignIn<User> {
  proof = auth.verify_key("ADMIN_TOKEN", request.bearer(), admin_token) catch e {
    return auth.key_unavailable(e)
  }

  if proof is not none {
    return auth.by_proof_lookup_with_id(
      proof,
      _ => :found(User { account_id: first_admin_id, token_hash: none }, Int(Role.admin)),
      user => user.id_text(),
    )
  }

  auth.by_hash_with_id(request.bearer(), find_by_token, user => user.id_text())
}

fn find_by_token(take hash: [u8; 32]) -> auth.LookupResult<User> {
  owner = Accounts.whole().find_by_token<TokenOwner>("token_hash", hash) else return :unknown
  :found(User { account_id: owner.id, token_hash: hash }, Int(owner.role))
}

// A token can be revoked after its request has signed in, so each caller that may write looks it up
// again, in the write's own transaction.
fn check_token(edit tx: Tx, caller: SignedIn<User>) {
  hash = caller.id.token_hash else return
  own = Accounts.readable(caller.owner())
  if tx.one<Int>("select id from {own} where token_hash = {hash}") is none {
    fail error.new(401, code: "token_revoked")
  }
}

// Someone who keeps the accounts and the city's records.
pub check Admin { staff: Staff<User> }

pub Admin is verbs.Caller<User> {
  checks = ["admin"]
  role = Int(Role.admin)
  fn admit(take by: Staff<User>, _given: (), edit tx: Tx) -> Admin {
    check_token(edit tx, http.caller_of_staff(by))
    Admin { staff: by }
  }
}

// Any of the city's staff, deciding on a survey.
pub check Reviewer { pub readonly staff: Staff<User> }

pub Reviewer is verbs.Caller<User> {
  checks = ["reviewer"]
  fn admit(take by: Staff<User>, _given: (), edit tx: Tx) -> Reviewer {
    check_token(edit tx, http.caller_of_staff(by))
    Reviewer { staff: by }
  }
}

pub fn Reviewer.account_id(self) -> Int { @staff.id.account_id }

// The city's staff don't count, so nobody can review their own work.
pub check Contractor { caller: SignedIn<User> }

pub Contractor is verbs.Caller<User> {
  checks = ["contractor"]
  fn admit(take by: SignedIn<User>, _given: (), edit tx: Tx) -> Contractor {
    if by.role != Int(Role.contractor) { fail error.forbidden("only a contractor may do that") }
    check_token(edit tx, by)
    Contractor { caller: by }
  }
}

// The city may see anyone's surveys and earnings, and a contractor only their own.
pub spec fn may_see(user: MaybeStaff<User>, contractor_id: Int) -> Bool {
  user.staff is not none or user.caller.id.account_id == contractor_id
}

// A proof can't see which rows a statement returns, so a handler checks each before it's shown. A
// mistake in a join or a filter then fails the request, and leaks nothing.
pub fn check_visible(user: MaybeStaff<User>, contractor_id: Int) {
  claim succeeds == may_see(user, contractor_id)

  if user.staff is none and user.caller.id.account_id != contractor_id {
    fail error.new(500, "a statement returned another contractor's row")
  }
}

// ## Accounts

pub type Accounts {}

Accounts is tables.OfMember {
  name = "account"
  member_column = "id"
  fixed = ["role"]
}

pub fn visible_accounts(user: MaybeStaff<User>) -> sql.Rows<Accounts> {
  if user.staff is some(staff) { return Accounts.whole().for_staff(staff).read_only() }
  Accounts.readable(user.caller.owner())
}

pub fn editable_accounts(admin: Admin) -> sql.Writable<Accounts, sql.Everyone> {
  Accounts.whole().for_staff(admin.staff)
}

// ## The city's records

pub type Rounds {}
pub data RoundRow is Row { id: Id<Rounds>, name: Text }

Rounds is tables.Unowned {
  name = "round"
  Public = RoundRow
}

pub Rounds is row_ids.Table {
  Key = Int
  fn column() -> row_ids.Column { Rounds.whole().ids_in("id") }
}

pub fn rounds() -> sql.Rows<RoundRow> { Rounds.readable() }

pub fn editable_rounds(admin: Admin) -> sql.Writable<Rounds, sql.Everyone> {
  Rounds.whole().for_staff(admin.staff)
}

pub type Pipes {}

pub data PipeRow is Row {
  id: Id<Pipes>,
  name: Text,
  upstream_manhole: Text,
  downstream_manhole: Text,
  round_id: Int,
}

Pipes is tables.Unowned {
  name = "pipe"
  Public = PipeRow
}

pub Pipes is row_ids.Table {
  Key = Int
  fn column() -> row_ids.Column { Pipes.whole().ids_in("id") }
}

pub fn pipes() -> sql.Rows<PipeRow> { Pipes.readable() }

pub fn editable_pipes(admin: Admin) -> sql.Writable<Pipes, sql.Everyone> {
  Pipes.whole().for_staff(admin.staff)
}

// A pipe has a row here for each round that it was ever in.
pub type RoundPipes {}

pub data Terms is Row {
  round_id: Int,
  pipe_id: Int,
  length_mm: Length,
  rate_cents_per_m: CentsPerMetre,
}

RoundPipes is tables.Unowned {
  name = "round_pipe"
  Public = Terms
  fixed = ["round_id", "pipe_id"]
}

pub fn terms() -> sql.Rows<Terms> { RoundPipes.readable() }

pub fn editable_round_pipes(admin: Admin) -> sql.Writable<RoundPipes, sql.Everyone> {
  RoundPipes.whole().for_staff(admin.staff)
}

pub type DefectTypes {}
pub data DefectTypeRow is Row { code: Text, score: Score }

DefectTypes is tables.Unowned {
  name = "defect_type"
  Public = DefectTypeRow
}

pub fn defect_types() -> sql.Rows<DefectTypeRow> { DefectTypes.readable() }

pub fn editable_defect_types(admin: Admin) -> sql.Writable<DefectTypes, sql.Everyone> {
  DefectTypes.whole().for_staff(admin.staff)
}

// This table has exactly one row.
pub type Settings {}
pub data SettingsRow is Row { tolerance_mm: Millimetres }

Settings is tables.Unowned {
  name = "settings"
  Public = SettingsRow
}

pub fn tolerance() -> sql.Rows<SettingsRow> { Settings.readable() }

pub fn editable_settings(admin: Admin) -> sql.Writable<Settings, sql.Everyone> {
  Settings.whole().for_staff(admin.staff)
}

// ## Surveys

pub type Surveys {}

Surveys is tables.OfMember {
  name = "survey"
  member_column = "contractor_id"
  fixed = ["pipe_id", "round_id"]
  may_cross = ["reviewer_id"]
}

pub type Runs {}

Runs is tables.OfParent {
  Parent = Surveys
  name = "camera_run"
  parent_column = "survey_id"
}

pub type Sightings {}

Sightings is tables.OfParent {
  Parent = Runs
  name = "sighting"
  parent_column = "run_id"
}

fn all_surveys(staff: Staff<User>) -> sql.Writable<Surveys, sql.Everyone> {
  tables.any_owner_references<Surveys>()  // A reviewer puts their own id in a contractor's row.
  Surveys.whole().for_staff(staff)
}

pub fn reviewable_surveys(reviewer: Reviewer) -> sql.Writable<Surveys, sql.Everyone> {
  all_surveys(reviewer.staff)
}

pub fn surveys_for_city(staff: Staff<User>) -> sql.Rows<Surveys> { all_surveys(staff).read_only() }

// Every contractor's surveys that meet the condition, as the parents of other tables' rows.
pub fn all_parents(staff: Staff<User>, condition: sql.Where<Surveys>) -> sql.Parents<Surveys> {
  all_surveys(staff).where(condition).as_parents()
}

// The city sees everyone's surveys, and a contractor only their own.
pub fn visible_surveys(user: MaybeStaff<User>) -> sql.Rows<Surveys> {
  if user.staff is some(staff) { return surveys_for_city(staff) }
  Surveys.readable(user.caller.owner())
}

// Those of `visible_surveys` that meet the condition, as the parents of other tables' rows.
pub fn visible_parents(
  user: MaybeStaff<User>,
  condition: sql.Where<Surveys> = "true",
) -> sql.Parents<Surveys> {
  if user.staff is some(staff) { return all_parents(staff, condition) }
  Surveys.writable(user.caller.owner()).where(condition).as_parents()
}

pub fn runs_of(surveys: sql.Parents<Surveys>) -> sql.Rows<Runs> { Runs.under(surveys).readable() }

pub fn sightings_of(surveys: sql.Parents<Surveys>, run_ids: [Int]) -> sql.Rows<Sightings> {
  Sightings.under(Runs.under(surveys).writable().where("id = any({run_ids})").as_parents())
    .readable()
}

pub fn own_surveys(contractor: Contractor) -> sql.Writable<Surveys> {
  Surveys.writable(contractor.caller.owner())
}

// One of them, as the parent of other tables' rows.
pub fn own_parent(contractor: Contractor, id: Int) -> sql.Parents<Surveys> {
  own_surveys(contractor).where("id = {id}").as_parents()
}

pub fn own_runs(contractor: Contractor) -> sql.Writable<Runs, sql.Children> {
  Runs.under(own_surveys(contractor).as_parents()).writable()
}

pub fn own_sightings(contractor: Contractor) -> sql.Writable<Sightings, sql.Children> {
  Sightings.under(own_runs(contractor).as_parents()).writable()
}

// ## What an acceptance records
// A contractor can read these with their survey, but only the city's staff can write them.

pub type Payments {}

Payments is tables.OfParent {
  Parent = Surveys
  name = "payment"
  parent_column = "survey_id"
}

pub type PaidStretches {}

PaidStretches is tables.OfParent {
  Parent = Surveys
  name = "paid_stretch"
  parent_column = "survey_id"
}

pub type AcceptedDefects {}

AcceptedDefects is tables.OfParent {
  Parent = Surveys
  name = "accepted_defect"
  parent_column = "survey_id"
}

pub fn payments_of(surveys: sql.Parents<Surveys>) -> sql.Rows<Payments> {
  Payments.under(surveys).readable()
}

pub fn paid_stretches_of(surveys: sql.Parents<Surveys>) -> sql.Rows<PaidStretches> {
  PaidStretches.under(surveys).readable()
}

pub fn accepted_defects_of(surveys: sql.Parents<Surveys>) -> sql.Rows<AcceptedDefects> {
  AcceptedDefects.under(surveys).readable()
}

pub fn all_payments(reviewer: Reviewer) -> sql.Writable<Payments, sql.Children> {
  Payments.under(reviewable_surveys(reviewer).as_parents()).writable()
}

pub fn all_paid_stretches(reviewer: Reviewer) -> sql.Writable<PaidStretches, sql.Children> {
  PaidStretches.under(reviewable_surveys(reviewer).as_parents()).writable()
}

pub fn all_accepted_defects(reviewer: Reviewer) -> sql.Writable<AcceptedDefects, sql.Children> {
  AcceptedDefects.under(reviewable_surveys(reviewer).as_parents()).writable()
}

// What's unpaid isn't part of the `Terms`, since it shows what other contractors have surveyed.
pub fn terms_with_unpaid(staff: Staff<User>) -> sql.Rows<RoundPipes> {
  RoundPipes.whole().for_staff(staff).read_only()
}

// This is the only change that a reviewer may make to a pipe.
pub fn set_unpaid(
  reviewer: Reviewer,
  round_id: Int,
  pipe_id: Int,
  unpaid: Stretch,
) -> sql.Statement {
  """
    update {RoundPipes.whole().for_staff(reviewer.staff)}
    set unpaid_from_mm = {unpaid.from_mm}, unpaid_to_mm = {unpaid.to_mm}
    where round_id = {round_id} and pipe_id = {pipe_id}
    """
}
