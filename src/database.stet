// The migrations, in the order that they run. They make the tables, and add the rules that the
// database checks before each commit. A rule from database_rules.stet holds today. One from
// dropped_rules.stet is history, and a later step drops it.
import sql
import server/db
import server/db_rules
import server/idempotency_sql
import ./database_rules
import ./dropped_rules

pub type Migrations {}

// At startup the server runs any of these that it hasn't run before. To change a table, add a step
// at the end, and never edit one that has run.
pub Migrations is db.Schema {
  steps = [
    // ## The register, its studies and their sessions

    // Another app has another id, so neither starts on the other's database. Only change it if you
    // copy this project to begin a new app.
    db.app_id("feb2a1dcc0547ba7"),
    idempotency_sql.create_table,
    db.step(
      "create_account",
      """
        create table account (
          id bigserial primary key,
          name text not null,
          role text not null,
          token_hash bytea unique);
        insert into account (name, role) values ('Lab manager', 'manager')
        """,
    ),
    db.step(
      "create_picture_set",
      """
        create table picture_set (
          id bigserial primary key,
          name text not null,
          name_key text not null unique)
        """,
    ),
    db.step(
      "create_study",
      """
        create table study (
          id bigserial primary key,
          researcher_id bigint not null references account,
          name text not null,
          places_per_order bigint not null check (places_per_order > 0));
        create index study_by_researcher on study (researcher_id, id);
        create table study_set (
          study_id bigint not null references study,
          picture_set_id bigint not null references picture_set,
          must_be_unfamiliar boolean not null,
          primary key (study_id, picture_set_id));
        create table task_order (
          study_id bigint not null references study,
          name text not null,
          position bigint not null,
          primary key (study_id, name))
        """,
    ),
    // A volunteer is one person, who has several sign-ups once their repeats have been merged.
    db.step(
      "create_volunteer",
      """
        create table volunteer (id bigserial primary key);
        create table sign_up (
          id bigserial primary key,
          volunteer_id bigint not null references volunteer,
          name text not null,
          address text not null,
          address_key text not null unique);
        create index sign_up_by_volunteer on sign_up (volunteer_id)
        """,
    ),
    db.step(
      "create_session",
      """
        create table session (
          id bigserial primary key,
          volunteer_id bigint not null references volunteer,
          study_id bigint not null references study,
          task_order text not null,
          code text not null unique,
          starts_at timestamptz not null,
          attended boolean not null default false,
          excluded boolean not null default false,
          foreign key (study_id, task_order) references task_order (study_id, name));
        create index session_by_volunteer on session (volunteer_id);
        create index session_by_task_order on session (study_id, task_order)
        """,
    ),
    dropped_rules.task_order_is_not_overfull,
    dropped_rules.no_spoiled_session_counts,
    dropped_rules.exclusion_is_final,
    db.step("page_by_code", "create index session_by_code on session (study_id, code)"),
    // All that's left of an erased volunteer's session. It has no serial id or time, since either
    // would tie one person's codes together.
    db.step(
      "create_withdrawn_code",
      """
        create table withdrawn_code (
          study_id bigint not null references study,
          code text not null,
          task_order text not null,
          primary key (study_id, code))
        """,
    ),
    // This was for exclusion_has_a_cause. It's a hash index because Postgres would have read all of
    // a sorted one for each check of no_spoiled_session_counts.
    db.step(
      "find_studies_by_picture_set",
      """
        create index concurrently if not exists study_set_by_picture_set
          on study_set using hash (picture_set_id)
        """,
    ),
    dropped_rules.exclusion_has_a_cause,
    dropped_rules.attendance_is_final,
    database_rules.session_is_canceled_or_withdrawn,
    dropped_rules.session_moves_only_in_a_merge,
    database_rules.session_keeps_its_place_and_code,
    database_rules.study_is_final,
    database_rules.study_set_is_final,
    database_rules.study_set_is_kept,
    // SQL can't work out this key, so it's null in earlier sign-ups.
    db.step("add_sign_up_name_key", "alter table sign_up add column name_key text").ignorable(),

    // ## Postgres's samples

    // Postgres keeps samples of each column for its planner, which would outlast an erasure. Giving
    // a column the type that it has drops those already taken, and rewrites nothing.
    db.step(
      "keep_no_samples_of_sign_ups",
      """
        alter table sign_up
          alter name type text, alter name set statistics 0,
          alter name_key type text, alter name_key set statistics 0,
          alter address type text, alter address set statistics 0,
          alter address_key type text, alter address_key set statistics 0
        """,
    ).ignorable(),
    // This one can't drop those already taken, since a column that a rule reads can't be retyped.
    db.step(
      "keep_no_samples_of_session_times",
      "alter table session alter starts_at set statistics 0",
    ).ignorable(),

    // ## Exposures and former ids

    // The id of each duplicate that was merged, with the id that its volunteer has now.
    db.step(
      "create_former_id",
      """
        create table former_id (
          id bigint primary key,
          volunteer_id bigint not null references volunteer);
        create index former_id_by_volunteer on former_id (volunteer_id);
        alter table former_id alter id set statistics 0, alter volunteer_id set statistics 0
        """,
    ),
    // A viewing of a picture set that no session stands for.
    db.step(
      "create_exposure",
      """
        create table exposure (
          id bigserial primary key,
          volunteer_id bigint not null references volunteer,
          picture_set_id bigint not null references picture_set,
          seen_at timestamptz not null);
        create index exposure_by_volunteer on exposure (volunteer_id, picture_set_id, seen_at);
        alter table exposure
          alter volunteer_id set statistics 0,
          alter picture_set_id set statistics 0,
          alter seen_at set statistics 0
        """,
    ),
    dropped_rules.no_session_counts_after_an_exposure,
    dropped_rules.exposure_is_final,
    dropped_rules.exposure_goes_with_its_volunteer,
    dropped_rules.exclusion_follows_a_viewing,
    db_rules.drop("exclusion_has_a_cause"),

    // ## Corrections and spares

    // A good session that waits for a place, since its task order was full when it was restored.
    db.step(
      "add_session_spare",
      """
        alter table session
          add column spare boolean not null default false,
          add constraint spare_is_not_excluded check (not (spare and excluded));
        create index spare_by_task_order on session (study_id, task_order) where spare
        """,
    ),
    database_rules.task_order_is_filled_exactly,
    db_rules.drop("task_order_is_not_overfull"),
    database_rules.session_is_not_pushed_out,
    db_rules.drop("exclusion_is_final"),
    // Earlier versions left some exclusions without a cause. This restores those sessions as
    // spares, and then gives out the open places as src/spares does.
    db.step(
      "restore_sessions_that_nothing_spoils",
      """
        update session set excluded = false, spare = true
        where excluded and not exists (
          select 1 from study_set needed
          where needed.study_id = session.study_id and needed.must_be_unfamiliar
            and (exists (
              select 1 from exposure seen
              where seen.volunteer_id = session.volunteer_id
                and seen.picture_set_id = needed.picture_set_id and seen.seen_at < session.starts_at
            ) or array(
              select shown.study_id from study_set shown
              where shown.picture_set_id = needed.picture_set_id
            ) && array(
              select earlier.study_id from session earlier
              where earlier.volunteer_id = session.volunteer_id and earlier.attended
                and (earlier.starts_at, earlier.id) < (session.starts_at, session.id))));
        update session set spare = false
        where spare and id in (
          select line.id from study join (
            select id, study_id, row_number() over (
              partition by study_id, task_order order by spare, not attended, id) as position
            from session where not excluded) line on line.study_id = study.id
          where line.position <= study.places_per_order)
        """,
    ),
    database_rules.session_is_excluded_exactly_if_spoiled,
    db_rules.drop("no_spoiled_session_counts"),
    db_rules.drop("no_session_counts_after_an_exposure"),
    db_rules.drop("exclusion_follows_a_viewing"),
    database_rules.attendance_is_taken_back_at_its_time,
    db_rules.drop("attendance_is_final"),
    database_rules.merge_keeps_exposures,
    db_rules.drop("exposure_goes_with_its_volunteer"),
    // Earlier merges didn't record what the duplicate brought, so they can't be undone.
    db.step(
      "add_former_id_can_unmerge",
      """
        alter table former_id
          add column can_unmerge boolean not null default false, alter can_unmerge set statistics 0,
          add unique (id, volunteer_id)
        """,
    ),
    // A row's `brought_by` is the merged id that it was entered under, or null if that's its
    // volunteer's own id. For a former id, it's the id that it was merged into. The foreign keys
    // keep each row with whoever has that id now.
    db.step(
      "add_former_id_brought_by",
      """
        alter table former_id
          add column brought_by bigint, alter brought_by set statistics 0,
          add constraint former_id_follows_its_id foreign key (brought_by, volunteer_id)
            references former_id (id, volunteer_id) deferrable initially deferred;
        create index former_id_by_merged_id on former_id (brought_by, volunteer_id)
          where brought_by is not null
        """,
    ),
    db.step(
      "add_sign_up_brought_by",
      """
        alter table sign_up
          add column brought_by bigint, alter brought_by set statistics 0,
          add constraint sign_up_follows_its_id foreign key (brought_by, volunteer_id)
            references former_id (id, volunteer_id) deferrable initially deferred;
        create index sign_up_by_merged_id on sign_up (brought_by, volunteer_id)
          where brought_by is not null
        """,
    ),
    db.step(
      "add_session_brought_by",
      """
        alter table session
          add column brought_by bigint, alter brought_by set statistics 0,
          add constraint session_follows_its_id foreign key (brought_by, volunteer_id)
            references former_id (id, volunteer_id) deferrable initially deferred;
        create index session_by_merged_id on session (brought_by, volunteer_id)
          where brought_by is not null
        """,
    ),
    db.step(
      "add_exposure_brought_by",
      """
        alter table exposure
          add column brought_by bigint, alter brought_by set statistics 0,
          add constraint exposure_follows_its_id foreign key (brought_by, volunteer_id)
            references former_id (id, volunteer_id) deferrable initially deferred;
        create index exposure_by_merged_id on exposure (brought_by, volunteer_id)
          where brought_by is not null
        """,
    ),
    database_rules.former_id_is_no_volunteer,
    database_rules.former_id_keeps_its_origin,
    database_rules.sign_up_keeps_its_origin,
    database_rules.session_keeps_its_origin,
    database_rules.exposure_stays_as_entered,
    db_rules.drop("session_moves_only_in_a_merge"),
    db_rules.drop("exposure_is_final"),

    // ## Account 1, names' keys and kept replies

    // Such a token is refused anyway, but an earlier version would take it.
    db.step("end_token_issued_for_account_1", "update account set token_hash = null where id = 1")
      .ignorable(),
    // These hold the keys of src/names. `name_key` is still written, for an earlier version.
    db.step(
      "add_sign_up_spelling_key",
      """
        alter table sign_up add column spelling_key text, alter spelling_key set statistics 0;
        update sign_up {set_plain_spelling_keys};
        create index sign_up_without_key on sign_up (id) where spelling_key is null
        """,
    ).ignorable(),
    // Two sets from before may have the same key, so it can't be unique.
    db.step(
      "add_picture_set_spelling_key",
      """
        alter table picture_set add column spelling_key text;
        update picture_set {set_plain_spelling_keys};
        create index picture_set_by_key on picture_set (spelling_key, id)
        """,
    ).ignorable(),
    // As for sign-ups. A sample would outlast the reply that it was taken from.
    db.step(
      "keep_no_samples_of_kept_replies",
      """
        alter table acted_once
          alter key type text, alter key set statistics 0,
          alter sum type bytea, alter sum set statistics 0,
          alter body type text, alter body set statistics 0,
          alter response type bytea, alter response set statistics 0
        """,
    ).ignorable(),
  ]
}

// Gives a row the key that `names.key` would, so that requests needn't work it out. It passes over
// the few whose `name_key` is null, or has a loose accent other than an İ's dot.
const set_plain_spelling_keys: Sql = """
  set spelling_key = regexp_replace(
    regexp_replace(name_key, 'i\\u0307|\\u0131', 'i', 'g'),
    '[\\t-\\r \\u0085\\u00a0\\u1680\\u2000-\\u200a\\u2028\\u2029\\u202f\\u205f\\u3000]+', ' ', 'g')
  where getdatabaseencoding() = 'UTF8'
    and regexp_replace(name_key, 'i\\u0307', 'i', 'g') !~ '[\\u0300-\\u036f]'
  """
