import icons { Icon }
import time { Date }
import ../desk
import ../rules/ids { BookId, CopyId }
import ../rules/queues
import ../rules/reservations
import ../rules/visits
import ./book_line { BookLine }
import ./forms { ignore_double_tap }
import ./words

// A book that's at someone's home, as it stands on `day`.
pub view LoanLine(id: CopyId, day: Date) {
  item = desk.register.copies.get(id) else return
  loan = item.loan() else return
  reader = desk.records.readers.get(loan.reader) else return
  book = desk.records.books.get(item.book) else return
  due = words.day(loan.due, desk.today)
  note = if loan.due < desk.today {
    "overdue since {due}"
  } else if loan.due == desk.today {
    "due today"
  } else if loan.due <= day {
    "due {due}"
  } else {
    "not due until {due}"
  }

  <BookLine id={item.book} note="{reader.name}, {note}" is_late={loan.due < desk.today}>
    if is_wanted(item.book) { <span class="badge primary">"Reserved"</span> }
    <button
      class="ghost icon small"
      aria-label="Renew {book.title}"
      data-tip="Renew until the next visit"
      on.click={
        desk.try_change("{book.title} is renewed.", (edit it) => it.renew(id, desk.today))
        await ignore_double_tap()
      }
    >
      <Icon name={icons.calendar_plus}/>
    </button>
    <button
      class="small"
      aria-label="{book.title} is aboard"
      on.click={desk.try_change(
        "{book.title} is aboard.",
        (edit it) => visits.take_back(edit it, id),
      )}
    >
      <Icon name={icons.check}/>"Aboard"
    </button>
  </BookLine>
}

// Whether a reservation keeps the title from being renewed.
fn is_wanted(book: BookId) -> Bool {
  not reservations.queue(desk.records, book).is_empty()
    and queues.first_in_need(desk.register, book, desk.turns_today, desk.today) is not none
}
