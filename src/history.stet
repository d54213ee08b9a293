// Applies the exposure rule to a volunteer's stored sessions, across all studies.
import server/db { Tx }
import server/http { Staff }
import ./access
import ./exposure { Visit }

// Returns the ids of the volunteer's sessions that still count, but are spoiled.
pub fn find_spoiled(manager: Staff<Text>, edit tx: Tx, volunteer_id: Int) -> List<Int> {
  sets = access.study_sets(manager)
  visits = tx.all<Visit>("""
    select id, starts_at, attended, excluded,
      array(select picture_set_id from {sets} where study_set.study_id = session.study_id) as shows,
      array(select picture_set_id from {sets}
        where study_set.study_id = session.study_id and must_be_unfamiliar) as needs_unfamiliar
    from {access.sessions(manager)}
    where volunteer_id = {volunteer_id}
    order by starts_at, id
    """)
  exposure.spoiled(visits)
}
