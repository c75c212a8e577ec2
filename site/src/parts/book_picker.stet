import locale
import text_search
import widgets/combobox
import ../desk
import ../rules/ids { BookId }
import ./cover { Cover, LanguageTag }
import ./words

// A book to pick, with anything that the librarian should know before picking it.
pub data Choice { book: BookId, warning: Text = "" }

// A list of books that narrows as one types. Those with a warning come last.
pub view BookPicker(choices: [Choice], when_empty: Str, on.pick: Choice) {
  var search = ""
  live found = matching(choices, @search)

  if choices.is_empty() {
    <p class="empty">{when_empty}</p>
    return
  }

  <div class="picker">
    <combobox.Combobox
      aria-label="Find a book"
      placeholder="Title, author or series"
      autofocus
      mode={:always_open}
      text={@search}
      options={@found}
      no_options="No book matches that."
      on.input={@search = value}
      on.pick={on.pick(value)}
    >
      view row(choice) { <ChoiceRow choice={choice}/> }
    </combobox.Combobox>
  </div>
}

fn matching(choices: [Choice], search: Str) -> List<Choice> {
  books = desk.records.books
  var found = choices.filter(
    choice => books.get(choice.book) is some(book)
      and text_search.contains(
        "{book.title} {book.byline} {book.part?.series else ""}",
        search.trim(),
      )
  )
  locale.sort_by(edit found, choice => books[choice.book].title)
  found.sorted_by(choice => not choice.warning.is_empty())
}

view ChoiceRow(choice: Choice) {
  book = desk.records.books.get(choice.book) else return

  <div class="book-line">
    <Cover book={book}/>
    <div class="about">
      <span class="title">{book.title}</span> " " <span class="muted">{book.byline}</span>
      <small>
        <LanguageTag language={book.language}/> " · {words.part(book) else book.level.label}"
      </small>
    </div>
    if not choice.warning.is_empty() { <span class="badge warning">{choice.warning}</span> }
  </div>
}
