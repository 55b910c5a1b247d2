// How large a request may be, and how long it may compute. quotas.stet has how much may be
// registered, and turns.stet how many edits are checked at once.

// Every route has this limit, unless it names the next.
pub const usual_body = 65_536

// An apply may approve both visitors of every link, at up to 80 bytes each. This has to be the
// server's own limit too, since a route that raises that reads its body late, and a slow sender
// would then hold a turn.
pub const largest_body = 1 << 20

// With every quota full, a check takes a second or so, and several on a slow or busy machine. A
// transaction can't hand it to another thread, and sends no statement meanwhile.
pub const max_check_time = 20s

// A link that's published during a check makes the edit start over. After a few tries, other writes
// wait for it, but only if a try takes less than this. Longer tries would run out of time anyway.
pub const max_write_pause = 10s
