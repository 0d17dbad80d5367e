// The gates to the surveys, which each belong to a contractor, and to the rows under them.
part of access

// ## What a contractor submits

pub type Surveys {}

Surveys is tables.OfMember {
  name = "survey"
  member_column = "contractor_id"
  fixed = ["pipe_id", "round_id"]
  may_cross = ["reviewer_id"]
}

pub type Runs {}

Runs is tables.OfParent {
  Parent = Surveys
  name = "camera_run"
  parent_column = "survey_id"
}

pub type Sightings {}

Sightings is tables.OfParent {
  Parent = Runs
  name = "sighting"
  parent_column = "run_id"
}

fn all_surveys(staff: Staff<User>) -> sql.Writable<Surveys, sql.Everyone> {
  tables.any_owner_references<Surveys>()  // A reviewer puts their own id in a contractor's row.
  Surveys.whole().for_staff(staff)
}

pub fn Reviewer.writable_surveys(self) -> sql.Writable<Surveys, sql.Everyone> {
  all_surveys(@staff)
}

pub fn city_readable_surveys(staff: Staff<User>) -> sql.Rows<Surveys> {
  all_surveys(staff).read_only()
}

pub fn city_readable_parents(
  staff: Staff<User>,
  condition: sql.Where<Surveys> = "true",
) -> sql.Parents<Surveys> {
  all_surveys(staff).where(condition).as_parents()
}

// The city sees everyone's surveys, and a contractor only their own.
pub fn readable_surveys(user: MaybeStaff<User>) -> sql.Rows<Surveys> {
  if user.staff is some(staff) { return city_readable_surveys(staff) }
  Surveys.readable(user.caller.owner())
}

pub fn readable_parents(
  user: MaybeStaff<User>,
  condition: sql.Where<Surveys> = "true",
) -> sql.Parents<Surveys> {
  if user.staff is some(staff) { return city_readable_parents(staff, condition) }
  Surveys.writable(user.caller.owner()).where(condition).as_parents()
}

pub fn readable_runs(surveys: sql.Parents<Surveys>) -> sql.Rows<Runs> {
  Runs.under(surveys).readable()
}

pub fn readable_sightings(surveys: sql.Parents<Surveys>, run_ids: [Int]) -> sql.Rows<Sightings> {
  Sightings.under(Runs.under(surveys).writable().where("id = any({run_ids})").as_parents())
    .readable()
}

// A contractor's gates all keep to their own surveys.
pub fn Contractor.writable_surveys(self) -> sql.Writable<Surveys> {
  Surveys.writable(@caller.owner())
}

pub fn Contractor.readable_parent(self, id: Int) -> sql.Parents<Surveys> {
  @writable_surveys().where("id = {id}").as_parents()
}

pub fn Contractor.writable_runs(self) -> sql.Writable<Runs, sql.Children> {
  Runs.under(@writable_surveys().as_parents()).writable()
}

pub fn Contractor.writable_sightings(self) -> sql.Writable<Sightings, sql.Children> {
  Sightings.under(@writable_runs().as_parents()).writable()
}

// ## What an acceptance records
// A contractor can read these with their survey, but only the city's staff can write them.

pub type Payments {}

Payments is tables.OfParent {
  Parent = Surveys
  name = "payment"
  parent_column = "survey_id"
}

pub type PaidStretches {}

PaidStretches is tables.OfParent {
  Parent = Surveys
  name = "paid_stretch"
  parent_column = "survey_id"
}

pub type AcceptedDefects {}

AcceptedDefects is tables.OfParent {
  Parent = Surveys
  name = "accepted_defect"
  parent_column = "survey_id"
}

pub fn readable_payments(surveys: sql.Parents<Surveys>) -> sql.Rows<Payments> {
  Payments.under(surveys).readable()
}

pub fn readable_paid_stretches(surveys: sql.Parents<Surveys>) -> sql.Rows<PaidStretches> {
  PaidStretches.under(surveys).readable()
}

pub fn readable_accepted_defects(surveys: sql.Parents<Surveys>) -> sql.Rows<AcceptedDefects> {
  AcceptedDefects.under(surveys).readable()
}

pub fn Reviewer.writable_payments(self) -> sql.Writable<Payments, sql.Children> {
  Payments.under(@writable_surveys().as_parents()).writable()
}

pub fn Reviewer.writable_paid_stretches(self) -> sql.Writable<PaidStretches, sql.Children> {
  PaidStretches.under(@writable_surveys().as_parents()).writable()
}

pub fn Reviewer.writable_accepted_defects(self) -> sql.Writable<AcceptedDefects, sql.Children> {
  AcceptedDefects.under(@writable_surveys().as_parents()).writable()
}
