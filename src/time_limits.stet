// How long a merger may take, and how long other requests wait for one. README.md gives these too.

// How long a request to make or apply a merger may take in all. That includes its wait for other
// mergers, and any tries that conflict. Nothing shorter limits one try.
pub const max_merger_time = 25m

// How long planning may compute without a pause.
pub const max_planning_time = 60s

// Postgres ends a transaction that's been idle for this long, so a frozen copy of the server loses
// its locks. It has to outlast planning, which idles both the merger and the holder of its lock.
pub const max_idle_time = 2 * max_planning_time

// Writes wait for a merger by the lock in src/turns. If that's lost, or an ordinary preview keeps
// conflicting, the library makes them wait instead. It only does so for a transaction whose tries
// take no longer than this.
pub const max_write_pause = 5m

// How long any other request may take. A write may spend all of that waiting for the lock, but the
// library's pause only gets half of it.
pub const max_request_time = 2 * max_write_pause + 30s
