// A study's open places. They aren't stored: each session that counts fills one place in its own
// task order, so excluding it reopens that place and no other.
import json { Json }
import sql { Row }
import server/db { Tx }
import ./access { Sessions, TaskOrders }
import ./studies { Study }

pub data Need is Json, Row { task_order: Text, filled: Int, open: Int }

// Returns a Need for each of the study's task orders, as its researcher listed them.
pub fn count(
  edit tx: Tx,
  study: Study,
  orders: sql.Rows<TaskOrders>,
  sessions: sql.Rows<Sessions>,
) -> List<Need> {
  tx.all<Need>("""
    select task_order.name as task_order, filled, {study.places_per_order} - filled as open
    from {orders}, lateral (
      select count(*) as filled from {sessions}
      where session.study_id = task_order.study_id and session.task_order = task_order.name
        and not session.excluded) counted
    where task_order.study_id = {study.id}
    order by task_order.position
    """)
}

// Chooses the next volunteer's task order: the first of those with the most open places.
pub fn neediest(needs: [Need]) -> Need? {
  claim (result is none) == needs.all(need => need.open <= 0)
  claim if result is some(chosen) {
    needs.has(chosen) and chosen.open > 0 and every need in needs { need.open <= chosen.open }
  }

  // Every order that's listed before it has fewer open places.
  claim if result is some(chosen) {
    any at in 0..needs.size {
      needs[at] == chosen and every i in 0..at { needs[i].open < chosen.open }
    }
  }

  needs.filter(need => need.open > 0).min_by(need => -need.open)
}
