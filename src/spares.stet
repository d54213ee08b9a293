// Gives open places to spares. A spare is a good session whose own task order is full.
import sql { Row }
import server/db { Tx }
import ./access { Manager }
import ./places { Place }

data Spare is Row { id: Int, attended: Bool, place: Place }

// Sessions are numbered in the order booked.
spec fn goes_before(one: Spare, other: Spare) -> Bool {
  if one.attended == other.attended { one.id < other.id } else { one.attended }
}

// Chooses which of one task order's spares take its open places.
fn first_in_line(waiting: [Spare], open: Size) -> List<Spare> {
  // The order isn't overfilled, and no place stays open while a spare waits.
  claim result.size == min(open, waiting.size)

  // Nobody takes two places.
  claim every spare in result {
    result.count(each => each == spare) <= waiting.count(each => each == spare)
  }

  // Nobody is passed over.
  claim every spare in waiting {
    result.has(spare) or every chosen in result { not goes_before(spare, chosen) }
  }

  line = waiting.sorted_by(spare => (not spare.attended, spare.id))
  copy line.first_items(open)
}

// Call this after reopening a place or making a spare in any of these task orders. It has to follow
// all of the request's other changes, or a place could go to a session that's further down the
// line.
pub fn fill(manager: Manager, edit tx: Tx, changed: [Place]) {
  if changed.is_empty() { return }
  sessions = access.sessions(manager)
  waiting = tx.all<Spare>("""
    select * from {sessions}
    where spare and (study_id, task_order) in (
      select * from unnest(
        {changed.map(place => place.study_id)}::bigint[],
        {changed.map(place => copy place.task_order)}::text[]))
    """)

  var ids = List<Int>()
  for place, line in waiting.group_by(spare => copy spare.place) {
    chosen = first_in_line(line, places.count_open(manager, edit tx, place))
    ids.append(chosen.map(spare => spare.id))
  }

  if not ids.is_empty() {
    tx.execute("update {sessions} set spare = false where id = any({ids})")
  }
}
