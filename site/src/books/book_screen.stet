import icons { Icon }
import router
import ../desk
import ../layout { Layout, NotFound }
import ../parts/book_line { BookLine }
import ../parts/cover { Cover, LanguageTag }
import ../parts/words
import ../reservations/queue_lists { QueueCard }
import ../rules/books { Book, Part }
import ../rules/edits
import ../rules/ids { BookId }
import ../rules/turns
import ./book_form { BookForm }
import ./copies_card { CopiesCard }

view BookScreen(number: Int) at "/books/{number}" in Layout {
  if desk.records.books.get(BookId(number)) is some(book) {
    <Details id={BookId(number)} book={book}/>
  } else {
    <NotFound what="book"/>
  }
}

view Details(id: BookId, book: Book) {
  var is_editing = false

  fn remove() {
    desk.try_change(
      "{book.title} is removed.",
      (edit it) => edits.remove_book(edit it, id, desk.today),
    )
    if not desk.records.books.has(id) { router.replace("/books") }
  }

  <title>"{book.title} · Reader Book"</title>
  <div class="jacket">
    <Cover book={book} is_large={true}/>
    <div>
      <h1>{book.title}</h1>
      if not book.byline.is_empty() { <p class="byline">{book.byline}</p> }
      <p class="facts">
        <LanguageTag language={book.language}/> " · {book.level.label}"
        if book.arrived is some(day) { " · Arrived {words.day(day, desk.today)}" }
      </p>
      <div class="row">
        <button on.click={@is_editing = true}><Icon name={icons.pencil}/>"Edit"</button>
        <button class="ghost" on.click={remove()}><Icon name={icons.trash_2}/>"Remove"</button>
      </div>
    </div>
  </div>
  <div class="cards roomy">
    <CopiesCard id={id}/>
    if book.is_new(desk.today) { <LineCard id={id}/> }
    <QueueCard book={id}/>
    if book.part is some(part) { <SeriesCard book={book} part={part}/> }
    <ReadersCard id={id}/>
  </div>
  if @is_editing { <BookForm id={id} on.close={@is_editing = false}/> }
}

view LineCard(id: BookId) {
  live waiting = turns.line_for(desk.register, id, desk.today)

  <div class="card stack line">
    <hgroup>
      <h2>"Waiting their turn"</h2>
      <p>"Whoever has gone longest without a turn, taken or missed, is first."</p>
    </hgroup>
    if @waiting.is_empty() { <p class="muted">"No household is waiting for it."</p> }
    <ol class="list">
      for i, it in @waiting {
        household = desk.records.households.get(it.household) else continue
        <li>
          <span class="badge">"{i + 1}"</span>
          <div>
            <a href="/households/{Int(it.household)}">{household.name}</a>
            <small>
              if it.last_turn is some(day) {
                label = if household.missed_turns.has(day) { "Missed turn" } else { "Last turn" }
                "{label} {words.day(day, desk.today)}"
              } else {
                "No turn yet"
              }
            </small>
          </div>
          <span class="muted">"Bus on {words.day(it.visit, desk.today)}"</span>
        </li>
      }
    </ol>
  </div>
}

view SeriesCard(book: Book, part: Part) {
  live parts = books.series_of(desk.records.books, book.language, part.series)

  <div class="card stack series">
    <h2>"The series {part.series}"</h2>
    <ul class="books">
      for i, found in @parts key i {
        if found is some(id) {
          <BookLine
            id={id}
            note={
              if desk.register.copies.any((_, item) => item.book == id) { "" } else { "No copies" }
            }
          />
        } else {
          <li class="muted">
            "Part {i + 1} isn't in the register, so the later ones aren't offered."
          </li>
        }
      }
    </ul>
  </div>
}

view ReadersCard(id: BookId) {
  live readers = desk.records.readers.values().filter(reader => reader.had.has(id))

  <div class="card stack had">
    <h2>"Who has had it"</h2>
    if @readers.is_empty() { <p class="muted">"Nobody yet."</p> }
    <div class="row">
      for i, reader in @readers key i {
        <a class="button small" href="/households/{Int(reader.household)}">
          {desk.records.full_name(reader)}
        </a>
      }
    </div>
  </div>
}
