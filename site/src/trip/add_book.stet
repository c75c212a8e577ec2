import time { Date }
import widgets/dialog
import ../desk
import ../parts/book_picker { BookPicker, Choice }
import ../rules/edits
import ../rules/ids { BookId, ReaderId }
import ../rules/turns
import ../rules/visits
import ./panels { kept_for }

// Lets the librarian choose a book by hand, from those that the rules allow.
pub view AddBookDialog(id: ReaderId, day: Date, on.close) {
  var wants_repeat = false
  live choices = with_warnings(if @wants_repeat { repeats(id) } else { unread(id) }, id, day)

  fn add(book: BookId) {
    desk.try_change("", (edit it) => {
      if @wants_repeat {
        it.revise(desk.today, (edit records) => edits.set_asked_again(edit records, id, book, true))
      }

      visits.put_in(edit it, book, id, day)
    })

    on.close()
  }

  reader = desk.records.readers.get(id) else return

  <dialog.Dialog aria-label="Add a book for {reader.name}" on.close={on.close()}>
    <div class="stack">
      <h2>"Add a book for {reader.name}"</h2>
      <label>
        <input type="checkbox" checked={edit @wants_repeat}/>
        "{reader.name} has asked to have one again"
      </label>
      <BookPicker
        choices={@choices}
        when_empty={
          if @wants_repeat {
            "None that they've had is aboard."
          } else {
            "Nothing unread that suits them is aboard."
          }
        }
        on.pick={add(value.book)}
      />
      <div class="row"><button class="end" on.click={on.close()}>"Cancel"</button></div>
    </div>
  </dialog.Dialog>
}

fn titles_aboard(id: ReaderId) -> List<BookId> {
  aboard = desk.register.copies.values().filter(item => item.place is :aboard)
  Set.of(aboard.map(item => item.book))
    .keys()
    .filter(book => not desk.register.has_packed(book, id))
}

fn repeats(id: ReaderId) -> List<BookId> {
  reader = desk.records.readers.get(id) else return []
  titles_aboard(id)
    .filter(book => reader.had.has(book) and reader.reads(desk.records.books[book].language))
}

fn unread(id: ReaderId) -> List<BookId> {
  titles_aboard(id)
    .filter(book => desk.records.may_have(id, book) and not desk.records.has_had(id, book))
}

// A title is marked if its every copy aboard is waiting for another household's turn.
fn with_warnings(books: [BookId], id: ReaderId, day: Date) -> List<Choice> {
  household = desk.records.readers.get(id)?.household else return []
  trip = if day < desk.today { desk.today } else { day }
  others = turns.turns(desk.register, trip, desk.today)
    .filter(turn => not desk.records.lives_in(turn.reader, household))
  books.map(book => {
    kept = others.filter(turn => turn.book == book)
    is_spoken_for = kept.size == visits.copies_aboard(desk.register, book).size
    Choice { book, warning: if is_spoken_for { kept_for(kept[0]) } else { "" } }
  })
}
