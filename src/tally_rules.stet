// How the day's tallies may change. State.rules asks each of these about every change. They don't
// share the mutations' helpers, so that a slip there is caught here.
import time
import server/store
import ./allowance { Tally, max_clubs, max_prints }

// Whether a table gains exactly as many rows as were counted. It mustn't hide one by removing
// another.
pub fn gains_rows<V: Copy + Owned + Equal, By: store.Indexes<Text, V>>(
  before: store.Table<Text, V, store.InMemory, By>,
  after: store.Table<Text, V, store.InMemory, By>,
  count: Int,
) -> Bool {
  if after.all_changes(before, (_, was, _) => was is not none) { return count == 0 }
  after.all_changes(before, (_, _, now) => now is not none)
    and count == after.size() - before.size()
}

// `key` is that of a tally that has changed.
pub fn is_own_for_today(key: (Text, time.Date), user_id: Str, now: Moment) -> Bool {
  key == (user_id, time.date(now))
}

// A count that hasn't changed isn't tested, so that a limit stops nothing else.
pub fn keeps_to_limits(before: Tally, after: Tally) -> Bool {
  (after.clubs == before.clubs or after.clubs <= max_clubs)
    and (after.prints == before.prints or after.prints <= max_prints)
}
