// Before anything else is packed, each trip deals the copies that are aboard: first as turns for
// new titles (turns.stet), and then to reservations (queues.stet).
import time { Date }
import ./ids { BookId, CopyId, ReaderId }

// A copy is kept aboard for a household that the bus will reach within this many days, which takes
// in every monthly stop. Otherwise the stops that it calls at most often would get everything
// first.
pub const most_days_kept = 35

pub type Purpose = turn | reservation

// A copy that goes to a reader on this trip, or that's kept aboard until `visit`.
pub data DealtCopy { item: CopyId, book: BookId, reader: ReaderId, visit: Date, purpose: Purpose }
