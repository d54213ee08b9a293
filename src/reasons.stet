// A study's list of codes, and the rule for the reason that comes with each excluded one.
import json { Json }
import sql { Row }
import ./access { Sessions, StudySets, Viewing, WithdrawnCodes }

pub type Status = booked | attended | spare | excluded | withdrawn
pub Status is Json
pub Status is Row

// Why a session is excluded. `code` is that of the first session that showed the set. It's none if
// no session did, or if that one is in a study that the caller may not see.
pub data Reason { picture_set_id: Int, code: Text? }
pub Reason is Json { writes_null = true }

// All that a researcher learns of a session. Its id or its time could be matched with another
// study's, or with who was seen in the lab.
pub data CodedSession is Row {
  code: Text,
  task_order: Text,
  status: Status,
  reason: json.AsText<Reason>?,
} where (status is :excluded) == (reason is not none)

pub CodedSession is Json { writes_null = true }

// Lists the study's codes. A reason names the lowest of the sets that had to be unfamiliar but had
// been seen, and the earliest attended session that showed it, if any did. It's worked out as it's
// read, so it's never out of date.
//
// `viewings` are the whole lab's, and have no codes. The other rows are only those that the caller
// may see, which is why a reason has no code from someone else's study.
pub fn explain_sessions(
  study_id: Int,
  sessions: sql.Rows<Sessions>,
  withdrawn: sql.Rows<WithdrawnCodes>,
  study_sets: sql.Rows<StudySets>,
  viewings: sql.Rows<Viewing>,
) -> sql.Rows<CodedSession> {
  // An exposure's null `session_id` keeps it from coming before a session at the same moment.
  //
  // The reason is outside the union so that Postgres only works out one page's. The `is true` stops
  // it from joining by picture set, which can read a volunteer's viewings again for each needed
  // set.
  """
    select code, task_order, status,
      case when status = 'excluded' then (
        select jsonb_build_object(
          'picture_set_id', seen.picture_set_id,
          'code', (select session.code from {sessions} where session.id = seen.session_id))
        from {viewings} seen
        where seen.volunteer_id = listed.volunteer_id
          and (seen.seen_at, seen.session_id) < (listed.starts_at, listed.id)
          and (seen.picture_set_id in (
            select picture_set_id from {study_sets}
            where study_id = {study_id} and must_be_unfamiliar)) is true
        order by seen.picture_set_id, seen.session_id is null, seen.seen_at, seen.session_id
        limit 1) end as reason
    from (
      select code, task_order, id, volunteer_id, starts_at,
        case when excluded then 'excluded' when spare then 'spare' when attended then 'attended'
          else 'booked' end as status
      from {sessions} where study_id = {study_id}
      union all
      select code, task_order, null, null, null, 'withdrawn'
      from {withdrawn} where study_id = {study_id}) listed
    """
}
