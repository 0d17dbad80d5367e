// The tables, and the rules that the database keeps whichever route writes to it.
import server/db
import server/idempotency_sql

pub type Migrations {}

// At startup the server runs any of these that it hasn't run before. To change a table, add a step
// at the end, and never edit one that has run.
pub Migrations is db.Schema {
  steps = [
    db.app_id("a56ab6dab5cb28b8"),
    idempotency_sql.create_table,
    db.step(
      "create_account",
      """
        create table account (
          id bigserial primary key,
          name text not null,
          role text not null check (role in ('contractor', 'reviewer', 'admin')),
          token_hash bytea unique);
        insert into account (name, role) values ('admin', 'admin')
        """,
    ),
    db.step(
      "create_pipe",
      """
        create table pipe (
          id bigserial primary key,
          name text not null unique,
          upstream_manhole text not null,
          downstream_manhole text not null,
          length_mm bigint not null check (length_mm > 0),
          rate_cents_per_m bigint not null check (rate_cents_per_m >= 0))
        """,
    ),
    db.step(
      "create_scoring",
      """
        create table defect_type (code text primary key, score bigint not null check (score >= 0));
        create table settings (
          is_only_row boolean primary key default true check (is_only_row),
          tolerance_mm bigint not null check (tolerance_mm >= 0));
        insert into settings (tolerance_mm) values (500)
        """,
    ),
    db.step(
      "create_survey",
      """
        create table survey (
          id bigserial primary key,
          contractor_id bigint not null references account,
          pipe_id bigint not null references pipe,
          status text not null default 'submitted'
            check (status in ('submitted', 'returned', 'accepted')),
          revision bigint not null default 1,
          submitted_at timestamptz not null default now());
        create index survey_by_contractor on survey (contractor_id, status, id);
        create index survey_by_pipe on survey (pipe_id, id);
        create index survey_by_status on survey (status, id);
        create table camera_run (
          id bigserial primary key,
          survey_id bigint not null references survey on delete cascade,
          start text not null check (start in ('upstream', 'downstream')),
          length_mm bigint not null check (length_mm > 0));
        create index camera_run_by_survey on camera_run (survey_id);
        create table sighting (
          run_id bigint not null references camera_run on delete cascade,
          number bigint not null,
          defect_type text not null references defect_type,
          distance_mm bigint not null check (distance_mm >= 0),
          primary key (run_id, number))
        """,
    ),
    db.step(
      "add_review",
      """
        alter table survey
          add column reviewer_id bigint references account,
          add column reviewed_at timestamptz,
          add column return_reason text,
          add constraint decision_has_reviewer check ((status = 'submitted') = (reviewer_id is null))
        """,
    ),
  ]
}
