// The gates to the surveys, which each belong to a contractor, and to the rows under them.
part of access

// ## What a contractor submits

pub type Surveys {}

Surveys is tables.OfMember {
  name = "survey"
  member_column = "contractor_id"
  fixed = ["pipe_id", "round_id"]
  may_cross = ["reviewer_id"]
}

pub type Runs {}

Runs is tables.OfParent {
  Parent = Surveys
  name = "camera_run"
  parent_column = "survey_id"
}

pub type Sightings {}

Sightings is tables.OfParent {
  Parent = Runs
  name = "sighting"
  parent_column = "run_id"
}

fn all_surveys(staff: Staff<User>) -> sql.Writable<Surveys, sql.Everyone> {
  tables.any_owner_references<Surveys>()  // A reviewer puts their own id in a contractor's row.
  Surveys.whole().for_staff(staff)
}

pub fn reviewable_surveys(reviewer: Reviewer) -> sql.Writable<Surveys, sql.Everyone> {
  all_surveys(reviewer.staff)
}

pub fn surveys_for_city(staff: Staff<User>) -> sql.Rows<Surveys> { all_surveys(staff).read_only() }

// Every contractor's surveys that meet the condition, as the parents of other tables' rows.
pub fn all_parents(staff: Staff<User>, condition: sql.Where<Surveys>) -> sql.Parents<Surveys> {
  all_surveys(staff).where(condition).as_parents()
}

// The city sees everyone's surveys, and a contractor only their own.
pub fn visible_surveys(user: MaybeStaff<User>) -> sql.Rows<Surveys> {
  if user.staff is some(staff) { return surveys_for_city(staff) }
  Surveys.readable(user.caller.owner())
}

// Those of `visible_surveys` that meet the condition, as the parents of other tables' rows.
pub fn visible_parents(
  user: MaybeStaff<User>,
  condition: sql.Where<Surveys> = "true",
) -> sql.Parents<Surveys> {
  if user.staff is some(staff) { return all_parents(staff, condition) }
  Surveys.writable(user.caller.owner()).where(condition).as_parents()
}

pub fn runs_of(surveys: sql.Parents<Surveys>) -> sql.Rows<Runs> { Runs.under(surveys).readable() }

pub fn sightings_of(surveys: sql.Parents<Surveys>, run_ids: [Int]) -> sql.Rows<Sightings> {
  Sightings.under(Runs.under(surveys).writable().where("id = any({run_ids})").as_parents())
    .readable()
}

pub fn own_surveys(contractor: Contractor) -> sql.Writable<Surveys> {
  Surveys.writable(contractor.caller.owner())
}

// One of them, as the parent of other tables' rows.
pub fn own_parent(contractor: Contractor, id: Int) -> sql.Parents<Surveys> {
  own_surveys(contractor).where("id = {id}").as_parents()
}

pub fn own_runs(contractor: Contractor) -> sql.Writable<Runs, sql.Children> {
  Runs.under(own_surveys(contractor).as_parents()).writable()
}

pub fn own_sightings(contractor: Contractor) -> sql.Writable<Sightings, sql.Children> {
  Sightings.under(own_runs(contractor).as_parents()).writable()
}

// ## What an acceptance records
// A contractor can read these with their survey, but only the city's staff can write them.

pub type Payments {}

Payments is tables.OfParent {
  Parent = Surveys
  name = "payment"
  parent_column = "survey_id"
}

pub type PaidStretches {}

PaidStretches is tables.OfParent {
  Parent = Surveys
  name = "paid_stretch"
  parent_column = "survey_id"
}

pub type AcceptedDefects {}

AcceptedDefects is tables.OfParent {
  Parent = Surveys
  name = "accepted_defect"
  parent_column = "survey_id"
}

pub fn payments_of(surveys: sql.Parents<Surveys>) -> sql.Rows<Payments> {
  Payments.under(surveys).readable()
}

pub fn paid_stretches_of(surveys: sql.Parents<Surveys>) -> sql.Rows<PaidStretches> {
  PaidStretches.under(surveys).readable()
}

pub fn accepted_defects_of(surveys: sql.Parents<Surveys>) -> sql.Rows<AcceptedDefects> {
  AcceptedDefects.under(surveys).readable()
}

pub fn all_payments(reviewer: Reviewer) -> sql.Writable<Payments, sql.Children> {
  Payments.under(reviewable_surveys(reviewer).as_parents()).writable()
}

pub fn all_paid_stretches(reviewer: Reviewer) -> sql.Writable<PaidStretches, sql.Children> {
  PaidStretches.under(reviewable_surveys(reviewer).as_parents()).writable()
}

pub fn all_accepted_defects(reviewer: Reviewer) -> sql.Writable<AcceptedDefects, sql.Children> {
  AcceptedDefects.under(reviewable_surveys(reviewer).as_parents()).writable()
}
