// Applies the exposure rule to a volunteer's stored sessions and exposures, across all studies.
import json { Json }
import server/db { Tx }
import ./access { Manager }
import ./exposure { Clash, Exposure, Visit }
import ./sessions { Session }
import ./spares

// Returns the volunteer's sessions, earliest first.
fn load_visits(manager: Manager, edit tx: Tx, volunteer_id: Int) -> List<Visit> {
  claim if succeeds {
    any Tx.all<Visit>(_, _) returned loaded { result == loaded }
  }

  sets = access.study_sets(manager)
  tx.all<Visit>("""
    select id, starts_at, attended, excluded,
      array(select picture_set_id from {sets} where study_set.study_id = session.study_id) as shows,
      array(select picture_set_id from {sets}
        where study_set.study_id = session.study_id and must_be_unfamiliar) as needs_unfamiliar
    from {access.sessions(manager)}
    where volunteer_id = {volunteer_id}
    order by starts_at, id
    """)
}

// Returns the volunteer's exposures, in the order entered.
pub fn load_exposures(manager: Manager, edit tx: Tx, volunteer_id: Int) -> List<Exposure> {
  claim if succeeds {
    any Tx.all<Exposure>(_, _) returned loaded { result == loaded }
  }

  tx.all<Exposure>(
    "select * from {access.exposures(manager)} where volunteer_id = {volunteer_id} order by id"
  )
}

// These are all of the sessions and exposures that were loaded for the volunteer.
spec fn were_loaded(volunteer_id: Int, visits: [Visit], exposures: [Exposure]) -> Bool {
  any load_visits(_, _, whose) returned loaded { whose == volunteer_id and visits == loaded }
    and any load_exposures(_, _, whose) returned loaded {
      whose == volunteer_id and exposures == loaded
    }
}

// Returns the ids of the volunteer's sessions that still count, but are spoiled.
fn find_spoiled(manager: Manager, edit tx: Tx, volunteer_id: Int) -> List<Int> {
  // The answer is the rule's own.
  claim if succeeds {
    any exposure.spoiled(visits, exposures) returned ids {
      were_loaded(volunteer_id, visits, exposures) and result == ids
    }
  }

  visits = load_visits(manager, edit tx, volunteer_id)
  exposure.spoiled(visits, load_exposures(manager, edit tx, volunteer_id))
}

// Says why the volunteer's booking, which has just been saved, has to be taken back, if it does.
pub fn find_clash(manager: Manager, edit tx: Tx, volunteer_id: Int, booking_id: Int) -> Clash? {
  claim if succeeds {
    any exposure.clash(booking, visits, exposures) returned clash {
      were_loaded(volunteer_id, visits, exposures)
        and visits.has(booking)
        and booking.id == booking_id
        and result == clash
    }
  }

  visits = load_visits(manager, edit tx, volunteer_id)
  booking = visits.first_where(visit => visit.id == booking_id) else panic("the booking is saved")
  exposure.clash(booking, visits, load_exposures(manager, edit tx, volunteer_id))
}

// The sessions that a change has just excluded. Each that held a place has reopened it.
pub data Recheck is Json { excluded: List<Session> }

// Call this after any change that adds to what a volunteer has seen.
pub fn recheck(manager: Manager, edit tx: Tx, volunteer_id: Int) -> Recheck {
  claim if succeeds { find_spoiled(_, _, volunteer_id) returned _ }

  ids = find_spoiled(manager, edit tx, volunteer_id)
  excluded = tx.execute_all<Session>("""
    update {access.sessions(manager)} set excluded = true, spare = false
    where id = any({ids}) returning *
    """)
  spares.fill(manager, edit tx, excluded.map(session => session.place()))
  Recheck { excluded: excluded.sorted_by(session => session.id.value) }
}

// Returns the volunteer's bookings that an earlier booking of theirs will spoil, if it takes place.
pub fn find_at_risk(manager: Manager, edit tx: Tx, volunteer_id: Int) -> List<Session> {
  ids = exposure.at_risk(load_visits(manager, edit tx, volunteer_id))
  tx.all<Session>("select * from {access.sessions(manager)} where id = any({ids}) order by id")
}
