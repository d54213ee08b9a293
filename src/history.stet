// Applies the exposure rule to a volunteer's stored sessions, across all studies.
import json { Json }
import server/db { Tx }
import ./access { Manager }
import ./exposure { Visit }
import ./sessions { Session }

// Returns the ids of the volunteer's sessions that still count, but are spoiled.
pub fn find_spoiled(manager: Manager, edit tx: Tx, volunteer_id: Int) -> List<Int> {
  // The answer is the rule's own, for all of the sessions that were loaded.
  claim if succeeds {
    any Tx.all<Visit>(_, _) returned loaded {
      any exposure.spoiled(judged) returned ids { judged == loaded and result == ids }
    }
  }

  sets = access.study_sets(manager)
  visits = tx.all<Visit>("""
    select id, starts_at, attended, excluded,
      array(select picture_set_id from {sets} where study_set.study_id = session.study_id) as shows,
      array(select picture_set_id from {sets}
        where study_set.study_id = session.study_id and must_be_unfamiliar) as needs_unfamiliar
    from {access.sessions(manager)}
    where volunteer_id = {volunteer_id}
    order by starts_at, id
    """)
  exposure.spoiled(visits)
}

// The sessions that a change has just excluded. Each has reopened one place in its task order.
pub data Recheck is Json { excluded: List<Session> }

// Call this after any change that adds to what a volunteer has seen.
pub fn recheck(manager: Manager, edit tx: Tx, volunteer_id: Int) -> Recheck {
  claim if succeeds { find_spoiled(_, _, volunteer_id) returned _ }

  ids = find_spoiled(manager, edit tx, volunteer_id)
  excluded = tx.execute_all<Session>(
    "update {access.sessions(manager)} set excluded = true where id = any({ids}) returning *"
  )
  Recheck { excluded: excluded.sorted_by(session => session.id.value) }
}
