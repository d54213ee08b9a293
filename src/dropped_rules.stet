// History: the database checks none of these any more. They're kept because a step that has run
// can't be edited or removed, so database.stet adds each one and later drops it. The rules that
// hold today are in database_rules.stet.
import server/db_rules

// ## Replaced by session_is_excluded_exactly_if_spoiled

// A session that an attendance spoiled had to be excluded.
pub const no_spoiled_session_counts = db_rules.always(
  "no_spoiled_session_counts",
  "volunteer",
  """
    not exists (
      select 1 from (
        select session.excluded, study_set.must_be_unfamiliar,
          bool_or(session.attended) over (
            partition by study_set.picture_set_id order by session.starts_at, session.id
            rows between unbounded preceding and 1 preceding) as was_seen
        from session join study_set on study_set.study_id = session.study_id
        where session.volunteer_id = volunteer.id) showing
      where showing.was_seen and showing.must_be_unfamiliar and not showing.excluded)
    """,
)

// So did one that an exposure spoiled.
pub const no_session_counts_after_an_exposure = db_rules.always(
  "no_session_counts_after_an_exposure",
  "volunteer",
  """
    not exists (select 1 from exposure where exposure.volunteer_id = volunteer.id)
    or not exists (
      select 1 from session
      where session.volunteer_id = volunteer.id and not session.excluded
        and array(
          select seen.picture_set_id from exposure seen
          where seen.volunteer_id = volunteer.id and seen.seen_at < session.starts_at
        ) && array(
          select needed.picture_set_id from study_set needed
          where needed.study_id = session.study_id and needed.must_be_unfamiliar))
    """,
)

// An excluded session could never be restored.
pub const exclusion_is_final =
  db_rules.on_update("exclusion_is_final", "session", "new.excluded or not old.excluded")

// A new exclusion needed an earlier session that showed its test pictures. For a booking, that
// could be another booking.
pub const exclusion_has_a_cause = db_rules.on_update(
  "exclusion_has_a_cause",
  "session",
  """
    old.excluded or not new.excluded or exists (
      select 1 from study_set needed
      where needed.study_id = new.study_id and needed.must_be_unfamiliar
        and array(
          select shown.study_id from study_set shown
          where shown.picture_set_id = needed.picture_set_id
        ) && array(
          select earlier.study_id from session earlier
          where earlier.volunteer_id = new.volunteer_id
            and (earlier.starts_at, earlier.id) < (new.starts_at, new.id)
            and (earlier.attended or not (new.attended or earlier.excluded))))
    """,
)

// This took over from the one above, and asked for an attendance or an exposure.
pub const exclusion_follows_a_viewing = db_rules.on_update(
  "exclusion_follows_a_viewing",
  "session",
  """
    old.excluded or not new.excluded or exists (
      select 1 from study_set needed
      where needed.study_id = new.study_id and needed.must_be_unfamiliar
        and (exists (
          select 1 from exposure seen
          where seen.volunteer_id = new.volunteer_id
            and seen.picture_set_id = needed.picture_set_id and seen.seen_at < new.starts_at
        ) or array(
          select shown.study_id from study_set shown
          where shown.picture_set_id = needed.picture_set_id
        ) && array(
          select earlier.study_id from session earlier
          where earlier.volunteer_id = new.volunteer_id and earlier.attended
            and (earlier.starts_at, earlier.id) < (new.starts_at, new.id))))
    """,
)

// ## Replaced by task_order_is_filled_exactly

// There were no spares, so every session that wasn't excluded held a place.
pub const task_order_is_not_overfull = db_rules.always(
  "task_order_is_not_overfull",
  "task_order",
  """
    (select count(*) from session
      where session.study_id = task_order.study_id and session.task_order = task_order.name
        and not session.excluded)
    <= (select places_per_order from study where study.id = task_order.study_id)
    """,
)

// ## Replaced by attendance_is_taken_back_at_its_time

// An attendance couldn't be changed or taken back.
pub const attendance_is_final = db_rules.on_update(
  "attendance_is_final",
  "session",
  "not old.attended or (new.attended and new.starts_at = old.starts_at)",
)

// ## Replaced by session_keeps_its_origin

// A merge couldn't be undone, so a session never left a volunteer who stayed.
pub const session_moves_only_in_a_merge = db_rules.on_update(
  "session_moves_only_in_a_merge",
  "session",
  """
    new.volunteer_id = old.volunteer_id
      or not exists (select 1 from volunteer where volunteer.id = old.volunteer_id)
    """,
)

// ## Replaced by exposure_stays_as_entered and merge_keeps_exposures

// Only a merge changed an exposure, and then only whose it was.
pub const exposure_is_final = db_rules.on_update(
  "exposure_is_final",
  "exposure",
  """
    new.id = old.id and new.picture_set_id = old.picture_set_id and new.seen_at = old.seen_at
      and not exists (select 1 from volunteer where volunteer.id = old.volunteer_id)
    """,
)

// Only an erasure deleted one.
pub const exposure_goes_with_its_volunteer = db_rules.on_delete(
  "exposure_goes_with_its_volunteer",
  "exposure",
  """
    not exists (select 1 from volunteer where volunteer.id = old.volunteer_id)
      and not exists (select 1 from former_id where former_id.id = old.volunteer_id)
    """,
)
