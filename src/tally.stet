// How much some requests changed, and what that took.
pub data Tally {
  // How many of the requests changed something, and the sum of the work that they reported.
  changes: Size = 0,
  work: Int = 0,
  checks: Int = 0,  // The part of that work that was checks of watches.

  // The sum of the `search_size` of both ends of each link that changed, which isn't reported.
  searched: Int = 0,

  // How many of the changes were a `watch`, an `unwatch` or an `ack`, and the work of their counts,
  // which isn't reported.
  watch_changes: Size = 0,
  watch_work: Int = 0,
}

pub fn Tally.add(edit self, more: Tally) {
  @changes += more.changes
  @work += more.work
  @checks += more.checks
  @searched += more.searched
  @watch_changes += more.watch_changes
  @watch_work += more.watch_work
}
