// Applies the rules of spoiling.stet to a volunteer's stored sessions and exposures, across all
// studies.
import json { Json }
import server/db { Tx }
import ./access { Manager }
import ./spoiling { Clash, Exposure, Verdict, Visit }
import ./sessions { Session }
import ./spares

// Returns the volunteer's sessions, earliest first.
fn load_visits(manager: Manager, edit tx: Tx, volunteer_id: Int) -> List<Visit> {
  claim if succeeds {
    any Tx.all<Visit>(_, _) returned loaded { result == loaded }
  }

  sets = access.study_sets(manager)
  tx.all<Visit>("""
    select id, starts_at, attended, excluded,
      array(select picture_set_id from {sets} where study_set.study_id = session.study_id) as shows,
      array(select picture_set_id from {sets}
        where study_set.study_id = session.study_id and must_be_unfamiliar) as needs_unfamiliar
    from {access.sessions(manager)}
    where volunteer_id = {volunteer_id}
    order by starts_at, id
    """)
}

// Returns the volunteer's exposures, in the order entered.
pub fn load_exposures(manager: Manager, edit tx: Tx, volunteer_id: Int) -> List<Exposure> {
  claim if succeeds {
    any Tx.all<Exposure>(_, _) returned loaded { result == loaded }
  }

  tx.all<Exposure>(
    "select * from {access.exposures(manager)} where volunteer_id = {volunteer_id} order by id"
  )
}

// These are all of the sessions and exposures that were loaded for the volunteer.
spec fn were_loaded(volunteer_id: Int, visits: [Visit], exposures: [Exposure]) -> Bool {
  any load_visits(_, _, whose) returned loaded { whose == volunteer_id and visits == loaded }
    and any load_exposures(_, _, whose) returned loaded {
      whose == volunteer_id and exposures == loaded
    }
}

// Says which of the volunteer's sessions have to be excluded, and which restored.
fn find_verdict(manager: Manager, edit tx: Tx, volunteer_id: Int) -> Verdict {
  // The answer is the rule's own.
  claim if succeeds {
    any spoiling.judge(visits, exposures) returned verdict {
      were_loaded(volunteer_id, visits, exposures) and result == verdict
    }
  }

  visits = load_visits(manager, edit tx, volunteer_id)
  spoiling.judge(visits, load_exposures(manager, edit tx, volunteer_id))
}

// Says why the volunteer's booking, which has just been saved, has to be taken back, if it does.
pub fn find_clash(manager: Manager, edit tx: Tx, volunteer_id: Int, booking_id: Int) -> Clash? {
  claim if succeeds {
    any spoiling.clash(booking, visits, exposures) returned clash {
      were_loaded(volunteer_id, visits, exposures)
        and visits.has(booking)
        and booking.id == booking_id
        and result == clash
    }
  }

  visits = load_visits(manager, edit tx, volunteer_id)
  booking = visits.first_where(visit => visit.id == booking_id) else panic("the booking is saved")
  spoiling.clash(booking, visits, load_exposures(manager, edit tx, volunteer_id))
}

// The sessions that a change has just excluded or restored, in the order booked.
pub data Recheck is Json { excluded: List<Session> = [], restored: List<Session> = [] }

// Call this after any change to what a volunteer has seen, or to when a session of theirs starts.
// Pass all of a request's volunteers at once, so that each exclusion is made before any place is
// taken.
pub fn recheck(manager: Manager, edit tx: Tx, volunteer_ids: [Int]) -> Recheck {
  claim if succeeds {
    every id in volunteer_ids { find_verdict(_, _, id) returned _ }
  }

  var exclude = List<Int>(), restore = List<Int>()
  for id in volunteer_ids {
    verdict = find_verdict(manager, edit tx, id)
    exclude.extend(verdict.exclude)
    restore.extend(verdict.restore)
  }

  if exclude.is_empty() and restore.is_empty() { return Recheck {} }

  // A restored session starts as a spare, so that it waits in the same line as the earlier ones.
  changed = tx.execute_all<Session>("""
    update {access.sessions(manager)}
    set excluded = (id = any({exclude})), spare = (id = any({restore}))
    where id = any({exclude + restore}) returning *
    """)
  spares.fill(manager, edit tx, changed.map(session => session.place()))
  Recheck {
    excluded: changed.filter(session => session.excluded).sorted_by(session => session.id.value),
    restored: load_sessions(manager, edit tx, restore),
  }
}

// Returns these sessions, in the order booked.
fn load_sessions(manager: Manager, edit tx: Tx, ids: [Int]) -> List<Session> {
  if ids.is_empty() { return [] }
  tx.all<Session>("select * from {access.sessions(manager)} where id = any({ids}) order by id")
}

// Returns each volunteer's bookings that an earlier one of theirs will spoil, if it takes place.
fn find_at_risk(manager: Manager, edit tx: Tx, volunteer_ids: [Int]) -> List<Session> {
  ids = volunteer_ids.flat_map(id => spoiling.at_risk(load_visits(manager, edit tx, id)))
  load_sessions(manager, edit tx, ids)
}

pub data Outcome is Json {
  excluded: List<Session>,
  restored: List<Session>,
  at_risk: List<Session>,
}

// A merge and every correction end with this. It rechecks the volunteers, and then finds their
// bookings at risk.
pub fn recheck_and_warn(manager: Manager, edit tx: Tx, volunteer_ids: [Int]) -> Outcome {
  claim if succeeds { recheck(_, _, volunteer_ids) returned _ }

  // Whether a booking is at risk depends on what the recheck has excluded and restored.
  claim before find_at_risk(_, _, whose) { whose == volunteer_ids and recheck returned _ }

  Recheck { excluded, restored } = recheck(manager, edit tx, volunteer_ids)
  Outcome { excluded, restored, at_risk: find_at_risk(manager, edit tx, volunteer_ids) }
}
