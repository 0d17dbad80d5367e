// The gates to the tables that an admin keeps.
part of access

// ## Accounts

pub type Accounts {}

Accounts is tables.OfMember {
  name = "account"
  member_column = "id"
  fixed = ["role"]
}

// The city reads every account, and a contractor only their own.
pub fn readable_accounts(user: MaybeStaff<User>) -> sql.Rows<Accounts> {
  if user.staff is some(staff) { return Accounts.whole().for_staff(staff).read_only() }
  Accounts.readable(user.caller.owner())
}

pub fn Admin.readable_accounts(self) -> sql.Rows<Accounts> { @writable_accounts().read_only() }

pub fn Admin.writable_accounts(self) -> sql.Writable<Accounts, sql.Everyone> {
  Accounts.whole().for_staff(@staff)
}

// ## Rounds and pipes

pub type Rounds {}
pub data RoundRow is Row { id: Id<Rounds>, name: Text }

Rounds is tables.Unowned {
  name = "round"
  Public = RoundRow
}

pub Rounds is row_ids.Table {
  Key = Int
  fn column() -> row_ids.Column { Rounds.whole().ids_in("id") }
}

pub fn readable_rounds() -> sql.Rows<RoundRow> { Rounds.readable() }

pub fn Admin.writable_rounds(self) -> sql.Writable<Rounds, sql.Everyone> {
  Rounds.whole().for_staff(@staff)
}

pub type Pipes {}

pub data PipeRow is Row {
  id: Id<Pipes>,
  name: Text,
  upstream_manhole: Text,
  downstream_manhole: Text,
  round_id: Int,
}

Pipes is tables.Unowned {
  name = "pipe"
  Public = PipeRow
}

pub Pipes is row_ids.Table {
  Key = Int
  fn column() -> row_ids.Column { Pipes.whole().ids_in("id") }
}

pub fn readable_pipes() -> sql.Rows<PipeRow> { Pipes.readable() }

pub fn Admin.writable_pipes(self) -> sql.Writable<Pipes, sql.Everyone> {
  Pipes.whole().for_staff(@staff)
}

// A pipe has a row here for each round that it was ever in.
pub type RoundPipes {}

pub data Terms is Row {
  round_id: Int,
  pipe_id: Int,
  length_mm: Length,
  rate_cents_per_m: CentsPerMetre,
}

RoundPipes is tables.Unowned {
  name = "round_pipe"
  Public = Terms
  fixed = ["round_id", "pipe_id"]
}

pub fn readable_terms() -> sql.Rows<Terms> { RoundPipes.readable() }

pub fn Admin.writable_terms(self) -> sql.Writable<RoundPipes, sql.Everyone> {
  RoundPipes.whole().for_staff(@staff)
}

// What's unpaid isn't part of the `Terms`, since it shows what other contractors have surveyed.
pub fn city_readable_terms_with_unpaid(staff: Staff<User>) -> sql.Rows<RoundPipes> {
  RoundPipes.whole().for_staff(staff).read_only()
}

// This is the only change that a reviewer may make to a pipe.
pub fn Reviewer.set_unpaid(self, round_id: Int, pipe_id: Int, unpaid: Stretch) -> sql.Statement {
  """
    update {RoundPipes.whole().for_staff(@staff)}
    set unpaid_from_mm = {unpaid.from_mm}, unpaid_to_mm = {unpaid.to_mm}
    where round_id = {round_id} and pipe_id = {pipe_id}
    """
}

// ## Scoring

pub type DefectTypes {}
pub data DefectTypeRow is Row { code: Text, score: Score }

DefectTypes is tables.Unowned {
  name = "defect_type"
  Public = DefectTypeRow
}

pub fn readable_defect_types() -> sql.Rows<DefectTypeRow> { DefectTypes.readable() }

pub fn Admin.writable_defect_types(self) -> sql.Writable<DefectTypes, sql.Everyone> {
  DefectTypes.whole().for_staff(@staff)
}

// This table has exactly one row.
pub type Settings {}
pub data SettingsRow is Row { tolerance_mm: Millimetres }

Settings is tables.Unowned {
  name = "settings"
  Public = SettingsRow
}

pub fn readable_settings() -> sql.Rows<SettingsRow> { Settings.readable() }

pub fn Admin.writable_settings(self) -> sql.Writable<Settings, sql.Everyone> {
  Settings.whole().for_staff(@staff)
}
