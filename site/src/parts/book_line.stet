import ../desk
import ../rules/ids { BookId }
import ./cover { Cover, LanguageTag }
import ./words

// A book in a list. `children` are the badges and buttons at the end of its line.
pub view BookLine(id: BookId, note: Str = "", is_late: Bool = false, children: view()) {
  book = desk.records.books.get(id) else return

  <li class="book-line">
    <Cover book={book}/>
    <div class="about">
      <a class="title" href="/books/{Int(id)}">{book.title}</a>
      if not book.byline.is_empty() { " " <span class="muted">{book.byline}</span> }
      <small>
        <LanguageTag language={book.language}/>
        " · {words.part(book) else book.level.label}"
      </small>
      if not note.is_empty() { <small class="note" class.late={is_late}>{note}</small> }
    </div>
    <div class="actions">children()</div>
  </li>
}
