// The tables, and the rules that the database keeps whichever route writes to it.
import server/db
import server/db_rules
import server/idempotency_sql

pub type Migrations {}

// At startup the server runs any of these that it hasn't run before. To change a table, add a step
// at the end, and never edit one that has run.
pub Migrations is db.Schema {
  steps = [
    db.app_id("a56ab6dab5cb28b8"),
    idempotency_sql.create_table,
    db.step(
      "create_account",
      """
        create table account (
          id bigserial primary key,
          name text not null,
          role text not null check (role in ('contractor', 'reviewer', 'admin')),
          token_hash bytea unique);
        insert into account (name, role) values ('admin', 'admin')
        """,
    ),
    db.step(
      "create_pipe",
      """
        create table pipe (
          id bigserial primary key,
          name text not null unique,
          upstream_manhole text not null,
          downstream_manhole text not null,
          length_mm bigint not null check (length_mm > 0),
          rate_cents_per_m bigint not null check (rate_cents_per_m >= 0))
        """,
    ),
    db.step(
      "create_scoring",
      """
        create table defect_type (code text primary key, score bigint not null check (score >= 0));
        create table settings (
          is_only_row boolean primary key default true check (is_only_row),
          tolerance_mm bigint not null check (tolerance_mm >= 0));
        insert into settings (tolerance_mm) values (500)
        """,
    ),
    db.step(
      "create_survey",
      """
        create table survey (
          id bigserial primary key,
          contractor_id bigint not null references account,
          pipe_id bigint not null references pipe,
          status text not null default 'submitted'
            check (status in ('submitted', 'returned', 'accepted')),
          revision bigint not null default 1,
          submitted_at timestamptz not null default now());
        create index survey_by_contractor on survey (contractor_id, status, id);
        create index survey_by_pipe on survey (pipe_id, id);
        create index survey_by_status on survey (status, id);
        create table camera_run (
          id bigserial primary key,
          survey_id bigint not null references survey on delete cascade,
          start text not null check (start in ('upstream', 'downstream')),
          length_mm bigint not null check (length_mm > 0));
        create index camera_run_by_survey on camera_run (survey_id);
        create table sighting (
          run_id bigint not null references camera_run on delete cascade,
          number bigint not null,
          defect_type text not null references defect_type,
          distance_mm bigint not null check (distance_mm >= 0),
          primary key (run_id, number))
        """,
    ),
    db.step(
      "add_review",
      """
        alter table survey
          add column reviewer_id bigint references account,
          add column reviewed_at timestamptz,
          add column return_reason text,
          add constraint decision_has_reviewer check ((status = 'submitted') = (reviewer_id is null))
        """,
    ),
    // The exclusion compares pipes as ranges, since `=` there would need an extension.
    db.step(
      "create_payment",
      """
        alter table pipe
          add column unpaid_from_mm bigint not null default 0,
          add column unpaid_to_mm bigint;
        update pipe set unpaid_to_mm = length_mm;
        alter table pipe
          alter column unpaid_to_mm set not null,
          add constraint unpaid_is_in_pipe
            check (0 <= unpaid_from_mm and unpaid_from_mm <= unpaid_to_mm and unpaid_to_mm <= length_mm);
        create table payment (
          survey_id bigint primary key references survey,
          paid_mm bigint not null,
          rate_cents_per_m bigint not null,
          amount_cents bigint not null,
          constraint amount_is_at_rate check (amount_cents = paid_mm * rate_cents_per_m / 1000));
        alter table survey add unique (id, pipe_id);
        create table paid_stretch (
          id bigserial primary key,
          survey_id bigint not null,
          pipe_id bigint not null,
          from_mm bigint not null,
          to_mm bigint not null,
          foreign key (survey_id, pipe_id) references survey (id, pipe_id),
          check (0 <= from_mm and from_mm < to_mm),
          constraint paid_once exclude using gist (
            int8range(pipe_id, pipe_id, '[]') with &&, int8range(from_mm, to_mm) with &&));
        create index paid_stretch_by_survey on paid_stretch (survey_id)
        """,
    ),
    db_rules.always(
      "payment_is_for_stretches",
      "payment",
      """
        paid_mm = (select coalesce(sum(to_mm - from_mm), 0) from paid_stretch
          where survey_id = payment.survey_id)
        """,
    ),
    db_rules.on_update(
      "length_is_final_once_paid",
      "pipe",
      """
        new.length_mm = old.length_mm
          or not exists (select 1 from survey where pipe_id = new.id and status = 'accepted')
        """,
      message: "a pipe's length can't change once one of its surveys is accepted",
    ),
    db_rules.on_update(
      "manholes_are_final_once_surveyed",
      "pipe",
      """
        (new.upstream_manhole = old.upstream_manhole and new.downstream_manhole = old.downstream_manhole)
          or not exists (select 1 from survey where pipe_id = new.id)
        """,
      message: "a pipe's manholes can't change while it has a survey",
    ),
    db.step(
      "create_accepted_defect",
      """
        create table accepted_defect (
          survey_id bigint not null references survey,
          number bigint not null,
          defect_type text not null references defect_type,
          position_mm bigint not null,
          times_seen bigint not null,
          score bigint not null,
          primary key (survey_id, number))
        """,
    ),

    // An accepted survey never changes, and nor does anything under it.
    db_rules.always(
      "accepted_has_payment",
      "survey",
      "(status = 'accepted') = exists (select 1 from payment where survey_id = survey.id)",
    ),
    db_rules.on_update("accepted_survey_is_final", "survey", "old.status <> 'accepted'"),
    db_rules.on_update("payment_is_final", "payment", "false"),
    db_rules.on_delete("payment_stays", "payment", "false"),
    db_rules.on_update("paid_stretch_is_final", "paid_stretch", "false"),
    db_rules.on_delete("paid_stretch_stays", "paid_stretch", "false"),
    db_rules.on_update("accepted_defect_is_final", "accepted_defect", "false"),
    db_rules.on_delete("accepted_defect_stays", "accepted_defect", "false"),
    db_rules.on_update("run_is_final", "camera_run", "false"),
    db_rules.on_insert(
      "no_run_added_once_accepted",
      "camera_run",
      "not exists (select 1 from survey where id = new.survey_id and status = 'accepted')",
    ),
    db_rules.on_delete(
      "no_run_removed_once_accepted",
      "camera_run",
      "not exists (select 1 from survey where id = old.survey_id and status = 'accepted')",
    ),
    db_rules.on_update("sighting_is_final", "sighting", "false"),
    db_rules.on_insert(
      "no_sighting_added_once_accepted",
      "sighting",
      """
        not exists (select 1 from camera_run join survey on survey.id = camera_run.survey_id
          where camera_run.id = new.run_id and survey.status = 'accepted')
        """,
    ),
    db_rules.on_delete(
      "no_sighting_removed_once_accepted",
      "sighting",
      """
        not exists (select 1 from camera_run join survey on survey.id = camera_run.survey_id
          where camera_run.id = old.run_id and survey.status = 'accepted')
        """,
    ),

    // Each millimetre of a pipe is either in one paid stretch or in the unpaid one.
    db.step(
      "index_paid_stretch_by_pipe",
      "create index concurrently if not exists paid_stretch_by_pipe on paid_stretch (pipe_id)",
    ),
    db_rules.always(
      "paid_and_unpaid_fill_pipe",
      "pipe",
      """
        length_mm = unpaid_to_mm - unpaid_from_mm
          + (select coalesce(sum(to_mm - from_mm), 0) from paid_stretch where pipe_id = pipe.id)
        """,
    ),
    db_rules.always(
      "paid_is_in_pipe_and_not_unpaid",
      "pipe",
      """
        not exists (select 1 from paid_stretch where pipe_id = pipe.id
          and (to_mm > pipe.length_mm
            or greatest(from_mm, pipe.unpaid_from_mm) < least(to_mm, pipe.unpaid_to_mm)))
        """,
    ),

    // A survey is paid at the pipe's rate, for nothing that its runs didn't see and for everything
    // unpaid that they did. Its runs and its pipe's length are final, so that stays true.
    db.step(
      "paid_stretch_has_payment",
      "alter table paid_stretch add constraint stretch_has_payment foreign key (survey_id) references payment not valid",
    ),
    db.step(
      "validate_stretch_has_payment",
      "alter table paid_stretch validate constraint stretch_has_payment",
    ),
    db_rules.on_insert(
      "payment_is_at_pipe_rate",
      "payment",
      """
        exists (select 1 from survey join pipe on pipe.id = survey.pipe_id
          where survey.id = new.survey_id and pipe.rate_cents_per_m = new.rate_cents_per_m)
        """,
    ),
    db_rules.on_insert(
      "paid_stretch_was_seen",
      "paid_stretch",
      """
        greatest(new.from_mm, (select coalesce(max(length_mm), 0) from camera_run
            where survey_id = new.survey_id and start = 'upstream'))
          >= least(new.to_mm, (select length_mm from pipe where id = new.pipe_id)
            - (select coalesce(max(length_mm), 0) from camera_run
              where survey_id = new.survey_id and start = 'downstream'))
        """,
    ),
    db_rules.on_insert(
      "nothing_seen_stays_unpaid",
      "payment",
      """
        not exists (select 1 from survey
            join pipe on pipe.id = survey.pipe_id
            join camera_run on camera_run.survey_id = survey.id
          where survey.id = new.survey_id and pipe.unpaid_from_mm < pipe.unpaid_to_mm
            and camera_run.length_mm > case camera_run.start
              when 'upstream' then pipe.unpaid_from_mm else pipe.length_mm - pipe.unpaid_to_mm end)
        """,
    ),

    // Scored defects are saved between a survey's payment and its change of status, a state that
    // only the transaction which accepts it can see. A rule is checked at the commit, and so
    // couldn't tell that from a later insert.
    db.step(
      "no_defect_added_once_accepted",
      """
        create function refuse_late_defects() returns trigger language plpgsql as $$
        begin
          if exists (select 1 from (select distinct survey_id from added) batch
            where (select status from survey where id = batch.survey_id) = 'accepted'
              or (select survey_id from payment where survey_id = batch.survey_id) is null)
          then
            raise integrity_constraint_violation using constraint = 'no_defect_added_once_accepted';
          end if;
          return null;
        end $$;
        create trigger no_defect_added_once_accepted after insert on accepted_defect
          referencing new table as added for each statement execute function refuse_late_defects()
        """,
    ),

    // Account 1 has no token but ADMIN_TOKEN, so changing that setting shuts out whoever had it.
    db.step(
      "first_admin_has_no_stored_token",
      """
        update account set token_hash = null where id = 1;
        alter table account
          add constraint first_admin_has_no_stored_token check (id <> 1 or token_hash is null)
        """,
    ).ignorable(),
    db.step(
      "create_round",
      """
        create table round (id bigserial primary key, name text not null unique);
        insert into round (name) values ('Initial')
        """,
    ),

    // A pipe's length, rate and unpaid stretch move to round_pipe. Each rule that read them is
    // dropped here, and comes back below for a pipe in one round.
    db_rules.drop("length_is_final_once_paid").block_rollback(),
    db_rules.drop("paid_and_unpaid_fill_pipe"),
    db_rules.drop("paid_is_in_pipe_and_not_unpaid"),
    db_rules.drop("payment_is_at_pipe_rate"),
    db_rules.drop("paid_stretch_was_seen"),
    db_rules.drop("nothing_seen_stays_unpaid"),

    // This locks the pipes, copies the columns and drops them in one transaction. So an older build
    // that's still serving fails, and can't pay from a stale copy.
    db.step(
      "create_round_pipe",
      """
        alter table pipe add column round_id bigint not null default 1;
        create table round_pipe (
          round_id bigint not null references round,
          pipe_id bigint not null references pipe,
          length_mm bigint not null check (length_mm > 0),
          rate_cents_per_m bigint not null check (rate_cents_per_m >= 0),
          unpaid_from_mm bigint not null default 0,
          unpaid_to_mm bigint not null,
          primary key (round_id, pipe_id),
          constraint unpaid_is_in_pipe
            check (0 <= unpaid_from_mm and unpaid_from_mm <= unpaid_to_mm and unpaid_to_mm <= length_mm));
        insert into round_pipe
          select round_id, id, length_mm, rate_cents_per_m, unpaid_from_mm, unpaid_to_mm from pipe;
        alter table pipe
          drop column length_mm,
          drop column rate_cents_per_m,
          drop column unpaid_from_mm,
          drop column unpaid_to_mm,
          add constraint pipe_is_in_its_round foreign key (round_id, id) references round_pipe
            deferrable initially deferred
        """,
    ),

    // A default puts the stored rows in round 1 with no update, which their rules would refuse.
    db.step(
      "add_survey_round",
      """
        alter table survey
          add column round_id bigint not null default 1,
          add constraint round_has_pipe foreign key (round_id, pipe_id) references round_pipe,
          add unique (id, pipe_id, round_id);
        alter table survey alter column round_id drop default
        """,
    ),
    db.step(
      "add_paid_stretch_round",
      """
        alter table paid_stretch
          add column round_id bigint not null default 1,
          add constraint stretch_is_in_survey_round
            foreign key (survey_id, pipe_id, round_id) references survey (id, pipe_id, round_id),
          drop constraint paid_once,
          add constraint paid_once exclude using gist (
            int8range(pipe_id, pipe_id, '[]') with &&, int8range(round_id, round_id, '[]') with &&,
            int8range(from_mm, to_mm) with &&);
        alter table paid_stretch alter column round_id drop default
        """,
    ),
    db_rules.on_update(
      "length_is_final_once_paid_in_round",
      "round_pipe",
      """
        new.length_mm = old.length_mm
          or not exists (select 1 from survey
            where pipe_id = new.pipe_id and round_id = new.round_id and status = 'accepted')
        """,
      message: "a pipe's length can't change once one of its surveys in this round is accepted",
    ),
    db_rules.always(
      "paid_and_unpaid_fill_pipe_in_round",
      "round_pipe",
      """
        length_mm = unpaid_to_mm - unpaid_from_mm
          + (select coalesce(sum(to_mm - from_mm), 0) from paid_stretch
            where pipe_id = round_pipe.pipe_id and round_id = round_pipe.round_id)
        """,
    ),
    db_rules.always(
      "paid_is_in_pipe_and_not_unpaid_in_round",
      "round_pipe",
      """
        not exists (select 1 from paid_stretch
          where pipe_id = round_pipe.pipe_id and round_id = round_pipe.round_id
            and (to_mm > round_pipe.length_mm
              or greatest(from_mm, round_pipe.unpaid_from_mm) < least(to_mm, round_pipe.unpaid_to_mm)))
        """,
    ),
    db_rules.on_insert(
      "payment_is_at_pipe_rate_in_round",
      "payment",
      """
        exists (select 1 from survey
            join round_pipe on round_pipe.round_id = survey.round_id and round_pipe.pipe_id = survey.pipe_id
          where survey.id = new.survey_id and round_pipe.rate_cents_per_m = new.rate_cents_per_m)
        """,
    ),
    db_rules.on_insert(
      "paid_stretch_was_seen_in_round",
      "paid_stretch",
      """
        greatest(new.from_mm, (select coalesce(max(length_mm), 0) from camera_run
            where survey_id = new.survey_id and start = 'upstream'))
          >= least(new.to_mm,
            (select length_mm from round_pipe where round_id = new.round_id and pipe_id = new.pipe_id)
              - (select coalesce(max(length_mm), 0) from camera_run
                where survey_id = new.survey_id and start = 'downstream'))
        """,
    ),
    db_rules.on_insert(
      "nothing_seen_stays_unpaid_in_round",
      "payment",
      """
        not exists (select 1 from survey
            join round_pipe on round_pipe.round_id = survey.round_id and round_pipe.pipe_id = survey.pipe_id
            join camera_run on camera_run.survey_id = survey.id
          where survey.id = new.survey_id and round_pipe.unpaid_from_mm < round_pipe.unpaid_to_mm
            and camera_run.length_mm > case camera_run.start
              when 'upstream' then round_pipe.unpaid_from_mm
              else round_pipe.length_mm - round_pipe.unpaid_to_mm end)
        """,
    ),

    // A later round changes nothing in an earlier one.
    db_rules.on_update("survey_stays_in_its_round", "survey", "new.round_id = old.round_id"),
    db_rules.on_update("pipe_never_goes_back_a_round", "pipe", "new.round_id >= old.round_id"),
    db_rules.on_update(
      "earlier_rounds_keep_their_terms",
      "round_pipe",
      """
        (new.length_mm = old.length_mm and new.rate_cents_per_m = old.rate_cents_per_m)
          or exists (select 1 from pipe where id = new.pipe_id and round_id = new.round_id)
        """,
    ),
    db.step(
      "index_survey_by_round",
      "create index concurrently if not exists survey_by_round on survey (round_id, id)",
    ),
  ]
}
