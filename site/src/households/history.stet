// The books that a reader has had, and the ways to put that record right.
import browser
import icons { Icon }
import time { Date }
import widgets/dialog
import ../desk
import ../parts/book_line { BookLine }
import ../parts/book_picker { BookPicker, Choice }
import ../parts/forms { ignore_double_tap }
import ../parts/words
import ../rules/edits
import ../rules/ids { BookId, ReaderId }
import ../rules/readers { Reader }
import ../rules/refusals { Refusal }

const shown_at_first = 5

pub view History(id: ReaderId, reader: Reader) {
  var shows_all = false
  var is_adding = false
  live books =
    reader.had.keys().sorted_by(book => -(reader.had[book].max()?.day_number() else -1_000_000))

  <div>
    <div class="row">
      <h4>"Has had {@books.size.with_noun("book", "books")}"</h4>
      <button
        class="ghost small end"
        aria-label="Record past loans for {reader.name}"
        on.click={@is_adding = true}
      >
        <Icon name={icons.plus}/>"Past loans"
      </button>
    </div>
    <ul class="books history">
      for i, book in @books key book {
        if @shows_all or i < shown_at_first { <HistoryLine id={id} reader={reader} book={book}/> }
      }
    </ul>
  </div>
  if @books.size > shown_at_first {
    <button class="ghost" on.click={@shows_all = not @shows_all}>
      if @shows_all { "Show fewer" } else { "Show all {@books.size}" }
    </button>
  }
  if @is_adding {
    <PastLoansDialog id={id} reader={reader} on.close={@is_adding = false}/>
  }
}

view HistoryLine(id: ReaderId, reader: Reader, book: BookId) {
  fn ask(is_asked: Bool) {
    desk.try_revise("", (edit records) => edits.set_asked_again(edit records, id, book, is_asked))
    await ignore_double_tap()
  }

  title = desk.records.books.get(book)?.title else return
  days = reader.had.get(book) else return
  is_asked = reader.asked_again.has(book)

  <BookLine id={book} note={when_had(days)}>
    <button
      class="small ask"
      class.ghost={not is_asked}
      aria-label="{reader.name} asks for {title} again"
      aria-pressed={is_asked}
      on.click={await ask(not is_asked)}
    >
      <Icon name={if is_asked { icons.check } else { icons.repeat }}/>
      if is_asked { "Asked again" } else { "Wants it again" }
    </button>
    <button
      class="ghost icon small"
      aria-label="Mark {title} as unread by {reader.name}"
      data-tip="Mark as unread"
      on.click={desk.try_revise(
        "{title} is marked as unread.",
        (edit it) => edits.mark_unread(edit it, id, book),
      )}
    >
      <Icon name={icons.x}/>
    </button>
  </BookLine>
}

fn when_had(days: [Date]) -> Text {
  if days.is_empty() { return "Date unknown" }
  "Lent {days.sorted().map(day => words.day(day, desk.today)).join(" and ")}"
}

// Returns the field's date, which is none only if it's wholly blank. A var that's tied to the field
// would be none for a mistyped date too.
fn typed_date(field: HTMLInputElement) -> Date? {
  if field.validity.bad_input { fail Refusal.no_such_day }
  if field.value.is_empty() { return none }
  day = Date.parse(field.value) else fail Refusal.odd_year
  if day.year < 1000 { fail Refusal.odd_year }
  day
}

// It stays open, since an old card usually lists several books.
view PastLoansDialog(id: ReaderId, reader: Reader, on.close) {
  var date_field: HTMLInputElement? = none
  var problem = ""
  var recorded = 0
  live choices = desk.records.books.keys()
    .filter(book => reader.reads(desk.records.books[book].language) and not reader.had.has(book))
    .map(book => Choice { book })

  fn record(book: BookId) {
    title = copy (desk.records.books.get(book)?.title else return)
    {
      day = typed_date(@date_field else panic("it's drawn before a book can be picked"))
      desk.revise(
        "{reader.name} has had {title}.",
        (edit records) => edits.add_past_loan(edit records, id, book, day, desk.today),
      )
    } catch refusal {
      @problem = refusal.message()
      return
    }

    @problem = ""
    @recorded += 1
  }

  <dialog.Dialog aria-label="Past loans" on.close={on.close()}>
    <div class="stack">
      <hgroup>
        <h2>"Past loans"</h2>
        <p>
          "Pick each book that {reader.name} has already had, so that it isn't packed for them."
        </p>
      </hgroup>
      <label>
        "Lent on, if known"
        <input type="date" max="{desk.today}" on.mount={@date_field = element}/>
      </label>
      if not @problem.is_empty() { <p class="alert danger" role="alert">{@problem}</p> }
      <BookPicker
        key={@recorded}
        choices={@choices}
        when_empty="There are no more books in their languages."
        on.pick={record(value.book)}
      />
      <div class="row"><button class="end" on.click={on.close()}>"Done"</button></div>
    </div>
  </dialog.Dialog>
}
