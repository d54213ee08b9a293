// What the requests and replies of several routes have in common.
import error
import json { Json }
import sql { Row }
import time
import unicode
import server/owned

pub type Name = Text
  where it.char_count() <= 100 and not unicode.trim(it).is_empty(),
    "must have 1 to 100 characters, and not be blank"

// A time in a request. One that's read from the database is a plain Moment, since an earlier
// version may have saved one outside these years.
pub type Time = Moment
  where time.min_millis <= it.ms() <= time.max_millis, "must be in the years 0000 to 9999, in UTC"

pub data Added is Json, Row { id: Int }

// Reads a list's `after` and `limit` from the query string.
pub type Paging = owned.Wanted<100>

// Something that's recorded as having happened can't be in the future.
pub fn check_has_come(moment: Moment) {
  if moment > Clock.now() {
    fail error.bad_request("That time hasn't come yet.", code: "in_the_future")
  }
}
