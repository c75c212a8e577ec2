import time { Date }
import widgets/dialog
import ../desk
import ../parts/book_picker { BookPicker, Choice }
import ../rules/edits
import ../rules/ids { BookId, ReaderId }
import ../rules/kept { Kept }
import ../rules/visits
import ./kept_notes { mark }

// Lets the librarian choose a book by hand, from those that the rules allow.
pub view AddBookDialog(id: ReaderId, day: Date, on.close) {
  var wants_repeat = false
  live hindrance = why_no_loan(id, day)
  live choices = if @hindrance is none {
    with_warnings(if @wants_repeat { repeats(id) } else { unread(id) }, id, day)
  } else {
    []
  }

  fn add(book: BookId) {
    desk.try_change("", (edit it) => {
      if @wants_repeat {
        it.revise(desk.today, (edit records) => edits.set_asked_again(edit records, id, book, true))
      }

      visits.put_in(edit it, book, id, day)
    })

    on.close()
  }

  reader = desk.records.readers.get(id) else return

  <dialog.Dialog aria-label="Add a book for {reader.name}" on.close={on.close()}>
    <div class="stack">
      <h2>"Add a book for {reader.name}"</h2>
      <label>
        <input type="checkbox" checked={edit @wants_repeat}/>
        "{reader.name} has asked to have one again"
      </label>
      <BookPicker
        choices={@choices}
        when_empty={
          if @hindrance is some(reason) {
            reason
          } else if @wants_repeat {
            "None that they've had is aboard."
          } else {
            "Nothing unread that suits them is aboard."
          }
        }
        on.pick={add(value.book)}
      />
      <div class="row"><button class="end" on.click={on.close()}>"Cancel"</button></div>
    </div>
  </dialog.Dialog>
}

// Says why the reader can't borrow any book at all at that visit, if that's so.
pub fn why_no_loan(id: ReaderId, day: Date) -> Text? {
  household = try desk.records.household_of(id)
  if household.is_on_break(day) { return "Nothing can be lent on a day of their break." }
  if household.due_date(desk.records.stops, day) is not none { return none }
  "Nothing can be lent, since there's no visit at which it could be due."
}

fn titles_aboard(id: ReaderId) -> List<BookId> {
  aboard = desk.register.copies.values().filter(item => item.place is :aboard)
  Set.of(aboard.map(item => item.book))
    .keys()
    .filter(book => not desk.register.has_packed(book, id))
}

fn repeats(id: ReaderId) -> List<BookId> {
  reader = desk.records.readers.get(id) else return []
  titles_aboard(id)
    .filter(book => reader.had.has(book) and reader.reads(desk.records.books[book].language))
}

fn unread(id: ReaderId) -> List<BookId> {
  titles_aboard(id)
    .filter(book => desk.records.may_have(id, book) and not desk.records.has_had(id, book))
}

fn with_warnings(books: [BookId], id: ReaderId, day: Date) -> List<Choice> {
  trip = max(day, desk.today)
  copies = kept.on_trip(desk.register, trip, desk.today)
  books.map(book => Choice {
    book,
    warning: warning(book, id, copies.filter(it => it.dealt.book == book), trip),
  })
}

// A title is marked if adding it would take the copy of another reader's reservation, or of another
// household's turn. `served` has this title's copies that are dealt for the trip.
fn warning(book: BookId, id: ReaderId, served: [Kept], trip: Date) -> Text {
  records = desk.records
  household = records.readers.get(id)?.household else return ""

  // A household gets one copy, so this takes the place of its own, however many are aboard.
  if served.first_where(it => records.lives_in(it.dealt.reader, household)) is some(own) {
    reader = own.dealt.reader
    return if reader != id and records.has_reserved(reader, book) { mark(own, trip) } else { "" }
  }

  if served.size < visits.copies_aboard(desk.register, book).size { return "" }
  last = served.last() else return ""
  mark(if records.has_reserved(last.dealt.reader, book) { last } else { served[0] }, trip)
}
