// Why a change isn't made, in words for the librarian.

// A household's lent books, which the bus would have no visit to collect. `needs_last_day` is true
// if that's only because its break runs until further notice.
pub data Stranded { household: Text, titles: List<Text>, needs_last_day: Bool }

pub type Refusal =
  | gone
  | out_of_date
  | unreadable
  | not_a_backup
  | too_early
  | visit_is_over
  | nothing_left
  | not_aboard
  | not_allowed
  | no_later_visit(Stranded)
  | strands_a_loan(List<Stranded>)
  | still_on_loan
  | no_name
  | name_taken
  | no_weeks
  | no_first_day
  | ends_too_soon
  | no_language
  | no_book_language
  | language_twice
  | no_such_day
  | odd_year
  | not_past
  | not_arrived
  | part_taken
  | book_exists
  | stop_in_use
  | book_in_use
  | other_language
  | already_had
  | reserved_twice
  | too_many
  | reserved(title: Text, by: Text)

pub fn Refusal.message(self) -> Text {
  match self {
    :gone => "That has been removed or changed, perhaps in another tab."
    :out_of_date =>
      "That has been removed or changed, perhaps in another tab. Cancel, and see how it stands now."
    :unreadable =>
      "The saved register can't be read, so nothing can be changed until it's replaced."
    :not_a_backup => "That file isn't a backup of a register, or it's damaged. Nothing was changed."
    :too_early => "The bus hasn't been there yet."
    :visit_is_over => "That visit has already been recorded."
    :nothing_left => "That visit has no bag packed and no book due, so there's nothing to call off."
    :not_aboard => "That copy isn't aboard, so it can't go in a bag."
    :not_allowed => "That book can't go to this reader at this visit."
    :no_later_visit(it) => not_renewed(it)
    :strands_a_loan(all) => not_collected(all)
    :still_on_loan => "That book is still on loan. Bring it aboard first."
    :no_name => "A name or a title can't be blank."
    :name_taken => "That name is already in use. Add something to tell the two apart."
    :no_weeks => "Tick at least one week of the month."
    :no_first_day => "A break that has a last day needs a first day too."
    :ends_too_soon => "A break's last day can't be before its first."
    :no_language => "Add at least one language."
    :no_book_language => "Choose the book's language."
    :language_twice => "A language is listed twice."
    :no_such_day =>
      "That date is incomplete, or there's no such day. Correct it, or leave all of it blank."
    :odd_year => "Enter the year in full, with four digits."
    :not_past => "A past loan can't be dated after today."
    :not_arrived => "A book can't have arrived after today. Enter it once it's here."
    :part_taken => "Another book is already that part of the series."
    :book_exists => "That book is already in the register. Open it to add a copy."
    :stop_in_use => "A household uses this stop. Move it to another one first."
    :book_in_use => "Someone has had this book, so it stays on record. Withdraw its copies instead."
    :other_language => "That book isn't in a language that they read."
    :already_had => "They've already had that book. It can be asked for again, but not reserved."
    :reserved_twice => "They've already reserved that book."
    :too_many => "They already have five reservations. Cancel one first."
    :reserved(title, by) => "{title} can't be renewed, since {by} has reserved it."
  }
}

// The household's form is where a break is given, so there it can also wait until the books are
// back.
pub fn Refusal.message_on_household_form(self) -> Text {
  if self is :strands_a_loan(all) and all.any(it => it.needs_last_day) {
    "{@message()} Or bring their books aboard first."
  } else {
    @message()
  }
}

// One that names books and households takes longer to read.
pub fn Refusal.is_long(self) -> Bool { self is :strands_a_loan(_) | :no_later_visit(_) }

const give_a_last_day = "Give the break a last day, which you can change later."

fn not_renewed(it: Stranded) -> Text {
  reason = "{it.books()} can't be renewed, since the bus has no later visit to {it.whom()}."
  if it.needs_last_day { "{reason} {give_a_last_day}" } else { reason }
}

fn not_collected(all: [Stranded]) -> Text {
  var text: Text = if all.sum(it => it.titles.size) == 1 {
    "A book is still on loan, and the bus would have no day to collect it."
  } else {
    "Books are still on loan, and the bus would have no day to collect them."
  }

  for it in all {
    text.add(" {it.books()} would be left with {it.whom()}. {it.way_out()}")
  }

  text
}

fn Stranded.books(self) -> Text { @titles.join(", ") }

fn Stranded.whom(self) -> Text {
  if @needs_last_day { "{@household}, whose break runs until further notice" } else { @household }
}

fn Stranded.way_out(self) -> Text {
  if @needs_last_day { return give_a_last_day }
  "Bring {if @titles.size == 1 { "it" } else { "them" }} aboard first."
}
