// A title's queue, and a reader's reservations.
import ../desk
import ../parts/book_line { BookLine }
import ../parts/words
import ../rules/ids { BookId, ReaderId }
import ../rules/readers { Reader }
import ../rules/reservations
import ../rules/standings { Entry, Standing }
import ./reserve_dialogs { ReserveForReader, ReserveTitle }

pub view QueueCard(book: BookId) {
  live entries = entries_today(book)

  <div class="card stack queue" tabindex="-1">
    <div class="row">
      <h2>"Reservations"</h2>
      <ReserveTitle book={book}/>
    </div>
    if @entries.is_empty() { <p class="muted">"Nobody has reserved it."</p> }
    <ol class="list">
      for i, entry in @entries {
        reader = desk.records.readers.get(entry.reader) else continue
        <li>
          <span class="badge">"{i + 1}"</span>
          <div>
            <a href="/households/{Int(reader.household)}">{desk.records.full_name(reader)}</a>
            <small>{describe(reader, book, entry.standing)}</small>
          </div>
          <CancelButton id={entry.reader} book={book}/>
        </li>
      }
    </ol>
  </div>
}

pub view ReservationList(id: ReaderId, reader: Reader) {
  <div class="reservations">
    <div class="row">
      <h4>{reader.reservations.size.with_noun("reservation", "reservations")}</h4>
      <div class="end"><ReserveForReader id={id} name={reader.name}/></div>
    </div>
    <ul class="books">
      for book in reader.reservations.keys().sorted_by(it => reader.reservations[it].number)
          key book {
        <ReservationLine id={id} reader={reader} book={book}/>
      }
    </ul>
  </div>
}

view ReservationLine(id: ReaderId, reader: Reader, book: BookId) {
  live entries = entries_today(book)

  at = @entries.find_where(entry => entry.reader == id) else return

  <BookLine
    id={book}
    note="No. {at + 1} in the queue · {describe(reader, book, @entries[at].standing)}"
  >
    <CancelButton id={id} book={book}/>
  </BookLine>
}

view CancelButton(id: ReaderId, book: BookId) {
  name = desk.records.full_name(desk.records.readers.get(id) else return)
  title = desk.records.books.get(book)?.title else return

  <button
    class="ghost small"
    aria-label="Cancel {title} for {name}"
    on.click={desk.try_change_and_report(
      "The reservation is cancelled.",
      (edit it) => reservations.cancel(edit it, id, book, desk.today),
    )}
  >
    "Cancel"
  </button>
}

fn entries_today(book: BookId) -> List<Entry> {
  if reservations.queue(desk.records, book).is_empty() { return [] }
  standings.entries(desk.register, book, desk.kept_today, desk.today)
}

fn describe(reader: Reader, book: BookId, standing: Standing) -> Text {
  made = reader.reservations.get(book)?.made else return ""
  "Reserved {words.day(made, desk.today)} · {words.standing(standing, desk.today)}"
}
