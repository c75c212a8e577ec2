// Each kind of id is a type of its own, so that one can't be passed in place of another.
pub type BookId = distinct Int
pub type CopyId = distinct Int
pub type HouseholdId = distinct Int
pub type ReaderId = distinct Int
pub type StopId = distinct Int
