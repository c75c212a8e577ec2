// Why a change isn't made, in words for the librarian.
pub table Refusal | message: Str {
  gone            | "That has been removed or changed, perhaps in another tab."
  too_early       | "The bus hasn't been there yet."
  visit_is_over   | "That visit has already been recorded."
  not_aboard      | "That copy isn't aboard, so it can't go in a bag."
  not_allowed     | "That book can't go to this reader at this visit."
  no_later_visit  | "The bus has no later visit to this household, so there's no day for the book to be due."
  strands_a_loan  | "A book is still out there, and the bus would never come to collect it."
}
