// A study's open places. They aren't stored: each session that's neither excluded nor a spare fills
// one place in its own task order, so excluding it reopens that place and no other.
import json { Json }
import sql { Row }
import server/db { Tx }
import server/row
import server/row_ids
import ./access { Manager, Tally }
import ./studies { Study }

pub data Place is Json, Row { study_id: Int, task_order: Text }
pub Place is row_ids.Searchable { skip task_order }

pub data Need is Json { task_order: Text, filled: Int, open: Int }

fn need_of(tally: Tally, places: Int) -> Need {
  filled = tally.sessions - tally.excluded - tally.spares
  Need { task_order: tally.task_order, filled, open: places - filled }
}

// Returns a Need for each of the study's task orders, as its researcher listed them.
pub fn count(edit tx: Tx, study: Study, rows: sql.Rows<Tally>) -> List<Need> {
  claim if succeeds {
    any Tx.all<Tally>(_, _) returned tallies {
      result.size == tallies.size
        and every i in 0..result.size { result[i] == need_of(tallies[i], study.places_per_order) }
    }
  }

  tallies = tx.all<Tally>("select * from {rows} where study_id = {study.id} order by position")
  tallies.map(tally => need_of(tally, study.places_per_order))
}

data Capacity is Row { tally: Tally, places_per_order: Int }

// How many places are open in one task order.
pub fn count_open(manager: Manager, edit tx: Tx, place: Place) -> Size {
  order = row.required(tx.one<Capacity>("""
    select *,
      (select places_per_order from {access.studies(manager)} where id = {place.study_id})
    from {access.tallies(manager)}
    where study_id = {place.study_id} and task_order = {place.task_order}
    """))
  Size.of(need_of(order.tally, order.places_per_order).open) else panic("no order is overfull")
}

// Chooses the next volunteer's task order: the first of those with the most open places.
pub fn neediest(needs: [Need]) -> Need? {
  claim (result is none) == needs.all(need => need.open <= 0)
  claim if result is some(chosen) {
    needs.has(chosen) and chosen.open > 0 and every need in needs { need.open <= chosen.open }
  }

  // Every order that's listed before it has fewer open places.
  claim if result is some(chosen) {
    any at in 0..needs.size {
      needs[at] == chosen and every i in 0..at { needs[i].open < chosen.open }
    }
  }

  needs.filter(need => need.open > 0).min_by(need => -need.open)
}

// ## What an exclusion reopens

// One of a study's sessions, as far as places go.
pub data Seat { task_order: Text, excluded: Bool, spare: Bool }

spec fn fills(seat: Seat, task_order: Str) -> Bool {
  seat.task_order == task_order and not seat.excluded and not seat.spare
}

// What the query in `access.tally` is taken to return. A proof can't see that, so the model test
// checks it. The constraint spare_is_not_excluded keeps the first line.
spec fn is_tally_of(tally: Tally, seats: [Seat]) -> Bool {
  seats.all(seat => not (seat.spare and seat.excluded))
    and tally.sessions == seats.count(seat => seat.task_order == tally.task_order)
    and tally.excluded == seats.count(seat => seat.task_order == tally.task_order and seat.excluded)
    and tally.spares == seats.count(seat => seat.task_order == tally.task_order and seat.spare)
}

// Each newly excluded session that held a place reopens exactly one in its own task order, and none
// in any other. A spare reopens none. Each session that gets a place takes exactly one, in its own
// order. `was` and `now` are the tallies of any one order.
pub proof fn each_exclusion_reopens_one_place(
  places: Size,
  before: [Seat],
  after: [Seat],
  was: Tally,
  now: Tally,
) {
  require was.task_order == now.task_order, is_tally_of(was, before), is_tally_of(now, after)

  // The database keeps these two, by session_keeps_its_place_and_code and
  // session_is_not_pushed_out.
  require after.size == before.size
  require every i in 0..before.size {
    after[i].task_order == before[i].task_order
      and (before[i].spare or before[i].excluded or not after[i].spare)
  }

  claim need_of(now, places).open - need_of(was, places).open
    == range_list(0, before.size).count(i => fills(before[i], was.task_order) and after[i].excluded)
      - range_list(0, before.size).count(i => {
        fills(after[i], was.task_order) and (before[i].spare or before[i].excluded)
      })
}

// A place is open unless a session that counts is in it.
pub proof fn only_sessions_that_count_fill_places(places: Size, seats: [Seat], tally: Tally) {
  require is_tally_of(tally, seats)

  claim need_of(tally, places).task_order == tally.task_order
  claim need_of(tally, places).filled == seats.count(seat => fills(seat, tally.task_order))
  claim need_of(tally, places).filled + need_of(tally, places).open == places
}
