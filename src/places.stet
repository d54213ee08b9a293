// A study's open places. They aren't stored: each session that counts fills one place in its own
// task order, so excluding it reopens that place and no other.
import json { Json }
import sql
import server/db { Tx }
import ./access { Tally }
import ./studies { Study }

pub data Need is Json { task_order: Text, filled: Int, open: Int }

fn need_of(tally: Tally, places: Int) -> Need {
  filled = tally.sessions - tally.excluded
  Need { task_order: tally.task_order, filled, open: places - filled }
}

// Returns a Need for each of the study's task orders, as its researcher listed them.
pub fn count(edit tx: Tx, study: Study, rows: sql.Rows<Tally>) -> List<Need> {
  claim if succeeds {
    any Tx.all<Tally>(_, _) returned tallies {
      result.size == tallies.size
        and every i in 0..result.size { result[i] == need_of(tallies[i], study.places_per_order) }
    }
  }

  tallies = tx.all<Tally>("select * from {rows} where study_id = {study.id} order by position")
  tallies.map(tally => need_of(tally, study.places_per_order))
}

// Chooses the next volunteer's task order: the first of those with the most open places.
pub fn neediest(needs: [Need]) -> Need? {
  claim (result is none) == needs.all(need => need.open <= 0)
  claim if result is some(chosen) {
    needs.has(chosen) and chosen.open > 0 and every need in needs { need.open <= chosen.open }
  }

  // Every order that's listed before it has fewer open places.
  claim if result is some(chosen) {
    any at in 0..needs.size {
      needs[at] == chosen and every i in 0..at { needs[i].open < chosen.open }
    }
  }

  needs.filter(need => need.open > 0).min_by(need => -need.open)
}

// ## What an exclusion reopens

// One of a study's sessions, as far as places go.
pub data Seat { task_order: Text, excluded: Bool }

// What the query in `access.tally` is taken to return. A proof can't see that, so the model test
// checks it.
spec fn is_tally_of(tally: Tally, seats: [Seat]) -> Bool {
  tally.sessions == seats.count(seat => seat.task_order == tally.task_order)
    and tally.excluded == seats.count(seat => seat.task_order == tally.task_order and seat.excluded)
}

// Each session that's newly excluded reopens exactly one place in its own task order, and none in
// any other. `was` and `now` are the tallies of any one order.
pub proof fn each_exclusion_reopens_one_place(
  places: Size,
  before: [Seat],
  after: [Seat],
  was: Tally,
  now: Tally,
) {
  require was.task_order == now.task_order, is_tally_of(was, before), is_tally_of(now, after)

  // The database keeps these two, by session_keeps_its_place_and_code and exclusion_is_final.
  require after.size == before.size
  require every i in 0..before.size {
    after[i].task_order == before[i].task_order and (after[i].excluded or not before[i].excluded)
  }

  claim need_of(now, places).open - need_of(was, places).open
    == range_list(0, before.size).count(i => {
      before[i].task_order == was.task_order and after[i].excluded and not before[i].excluded
    })
}

// A place is open unless a session that counts is in it.
pub proof fn only_sessions_that_count_fill_places(places: Size, seats: [Seat], tally: Tally) {
  require is_tally_of(tally, seats)

  claim need_of(tally, places).task_order == tally.task_order
  claim need_of(tally, places).filled
    == seats.count(seat => seat.task_order == tally.task_order and not seat.excluded)
  claim need_of(tally, places).filled + need_of(tally, places).open == places
}
