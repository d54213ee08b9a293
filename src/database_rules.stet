// The rules that the database checks today, before each commit, whichever route made the change.
// The tables' own constraints and foreign keys are in database.stet.
//
// Each is a step of the migrations there, so it can't be edited. To change one, add a step that
// drops it, move it to dropped_rules.stet, and add another under a new name.
import server/db_rules

// ## Spoiled sessions

// This stops any route that forgets to recheck a volunteer. An exposure has no session's id, so it
// sorts after the sessions at its moment. Don't join anything by picture set here, or adding a
// study would recheck everyone who has seen its pictures.
pub const session_is_excluded_exactly_if_spoiled = db_rules.always(
  "session_is_excluded_exactly_if_spoiled",
  "volunteer",
  """
    not exists (
      select 1 from (
        select viewing.id, viewing.excluded,
          viewing.must_be_unfamiliar and bool_or(viewing.attended) over (
            partition by viewing.picture_set_id order by viewing.starts_at, viewing.id
            rows between unbounded preceding and 1 preceding) as is_spoiled
        from (
          select session.id, session.starts_at, session.attended, session.excluded,
            study_set.picture_set_id, study_set.must_be_unfamiliar
          from session left join study_set on study_set.study_id = session.study_id
          where session.volunteer_id = volunteer.id
          union all
          select null, exposure.seen_at, true, false, exposure.picture_set_id, false
          from exposure where exposure.volunteer_id = volunteer.id) viewing) showing
      group by showing.id, showing.excluded
      having showing.excluded <> coalesce(bool_or(showing.is_spoiled), false))
    """,
)

// ## Places

// No order is overfull, and one that has a spare is full.
pub const task_order_is_filled_exactly = db_rules.always(
  "task_order_is_filled_exactly",
  "task_order",
  """
    (select
      count(*) filter (where not (session.excluded or session.spare)) = least(
        count(*) filter (where not session.excluded),
        (select places_per_order from study where study.id = task_order.study_id))
      from session
      where session.study_id = task_order.study_id and session.task_order = task_order.name)
    """,
)

// A session that holds a place doesn't become a spare.
pub const session_is_not_pushed_out = db_rules.on_update(
  "session_is_not_pushed_out",
  "session",
  "old.spare or old.excluded or not new.spare",
)

// ## Sessions

// With this and study_is_final, an exclusion can only reopen the place that was booked, and each
// code stays with the researcher who was given it.
pub const session_keeps_its_place_and_code = db_rules.on_update(
  "session_keeps_its_place_and_code",
  "session",
  """
    new.id = old.id and new.study_id = old.study_id and new.task_order = old.task_order
      and new.code = old.code
    """,
)

pub const attendance_is_taken_back_at_its_time = db_rules.on_update(
  "attendance_is_taken_back_at_its_time",
  "session",
  "new.attended or not old.attended or new.starts_at = old.starts_at",
)

// A booking can be canceled. Any other session only goes along with its volunteer, and leaves its
// code, so that its researcher knows which data to destroy.
pub const session_is_canceled_or_withdrawn = db_rules.on_delete(
  "session_is_canceled_or_withdrawn",
  "session",
  """
    case when exists (select 1 from volunteer where volunteer.id = old.volunteer_id)
      then not old.attended
      else exists (
        select 1 from withdrawn_code withdrawn
        where withdrawn.study_id = old.study_id and withdrawn.code = old.code
          and withdrawn.task_order = old.task_order)
    end
    """,
)

// ## Studies

pub const study_is_final = db_rules.on_update("study_is_final", "study", "false")

// Without these two, pictures that were seen could be forgotten.
pub const study_set_is_final = db_rules.on_update("study_set_is_final", "study_set", "false")

pub const study_set_is_kept = db_rules.on_delete("study_set_is_kept", "study_set", "false")

// ## Merges
// With the foreign keys on `brought_by`, these let a row change hands only along with the id that
// it was entered under.

pub const former_id_is_no_volunteer = db_rules.on_insert(
  "former_id_is_no_volunteer",
  "former_id",
  "not exists (select 1 from volunteer where volunteer.id = new.id)",
)

pub const former_id_keeps_its_origin = db_rules.on_update(
  "former_id_keeps_its_origin",
  "former_id",
  "coalesce(new.brought_by, new.volunteer_id) = coalesce(old.brought_by, old.volunteer_id)",
)

pub const sign_up_keeps_its_origin = db_rules.on_update(
  "sign_up_keeps_its_origin",
  "sign_up",
  "coalesce(new.brought_by, new.volunteer_id) = coalesce(old.brought_by, old.volunteer_id)",
)

// An unmerge may first mark more sessions with the id that's about to be a volunteer's again.
pub const session_keeps_its_origin = db_rules.on_update(
  "session_keeps_its_origin",
  "session",
  """
    coalesce(new.brought_by, new.volunteer_id) = coalesce(old.brought_by, old.volunteer_id)
      or (new.volunteer_id = old.volunteer_id
        and exists (select 1 from volunteer where volunteer.id = new.brought_by))
    """,
)

pub const exposure_stays_as_entered = db_rules.on_update(
  "exposure_stays_as_entered",
  "exposure",
  """
    new.id = old.id and new.picture_set_id = old.picture_set_id and new.seen_at = old.seen_at
      and coalesce(new.brought_by, new.volunteer_id)
        = coalesce(old.brought_by, old.volunteer_id)
    """,
)

// A manager may remove an exposure, but a merge mustn't lose one.
pub const merge_keeps_exposures = db_rules.on_delete(
  "merge_keeps_exposures",
  "exposure",
  "not exists (select 1 from former_id where former_id.id = old.volunteer_id)",
)
