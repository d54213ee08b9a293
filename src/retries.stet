// The library keeps a reply for a day, to send to a retry, but only deletes expired ones hourly. An
// erased volunteer is promised that it goes within ten minutes.
//
// This module may send unchecked SQL, which can reach any row, so add nothing else to it.
import tasks
import server/db

// Runs for as long as the server does. It needs no lease, since copies can delete side by side.
pub fn delete_expired_replies() {
  loop {
    while delete_batch() > 0 {}
    if tasks.sleep(1m) is not :woke { return }
  }
}

// A small batch doesn't hold up the writes that have a key, however many replies have expired. The
// library sets `until_ms` by the database's clock, and makes it negative if a key never expires.
fn delete_batch() -> Int {
  db.execute(db.unchecked("""
    delete from acted_once where (who, key) in (
      select who, key from acted_once
      where until_ms >= 0 and until_ms < floor(extract(epoch from now()) * 1000)::bigint
      limit 1000 for update skip locked)
    """))
}
