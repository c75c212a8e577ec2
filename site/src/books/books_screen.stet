import fields
import icons { Icon }
import extra/data_table { DataTable, FilterOption }
import ../desk
import ../layout { Layout }
import ../parts/cover { Cover, LanguageTag }
import ../parts/words
import ../rules/books { Book }
import ../rules/ids { BookId }
import ../rules/languages { Language, Level }
import ./book_form { BookForm }

pub data Row {
  id: Int,
  title: Text,
  byline: Text,
  language: Language,
  level: Level,
  series: Text,
  aboard: Int = 0,
  copies: Int = 0,
}

pub Row is fields.Fields

fn rows() -> List<Row> {
  var by_book = Map<BookId, Row>()
  for id, book in desk.records.books {
    Book { title, byline, language, level, .. } = book
    by_book[id] = Row {
      id: Int(id),
      title,
      byline,
      language,
      level,
      series: words.part(book) else "",
    }
  }

  for _, item in desk.register.copies {
    by_book[item.book].copies += 1
    if item.place is :aboard { by_book[item.book].aboard += 1 }
  }

  by_book.values()
}

fn columns() -> List<data_table.Column> {
  languages = Language.all.map(it => FilterOption { value: it.name, label: it.label })
  levels = Level.all.map(it => FilterOption { value: it.name, label: it.label })
  [
    data_table.column("title", "Title", cell_class: "wrap", also_shows: ["byline"]),
    data_table.column("language", "Language", options: languages),
    data_table.column("level", "Level", options: levels),
    data_table.column("series", "Series"),
    data_table.column("aboard", "On the shelf", searchable: false),
    data_table.column("copies", "Copies", searchable: false),
  ]
}

view Books() at "/books" in Layout {
  var is_adding = false
  live table = data_table.table(rows(), row => "{row.id}", columns(), default_sort: "title")

  <title>"Books · Reader Book"</title>
  <header>
    <hgroup>
      <h1>"Books"</h1>
      <p>
        "{desk.records.books.size.with_noun("title", "titles")}, {desk.register.copies.size.with_noun("copy", "copies")}"
      </p>
    </hgroup>
    <button class="primary" on.click={@is_adding = true}>
      <Icon name={icons.plus}/>"Add a book"
    </button>
  </header>
  <div class="card">
    <DataTable table={@table} label="Books" empty="There are no books yet.">
      view cell(row, field) {
        match field {
          "title" => <TitleCell id={BookId(row.id)}/>
          "language" => <LanguageTag language={row.language}/>
          else => "{@table.cell_text(row, field)}"
        }
      }
    </DataTable>
  </div>
  if @is_adding { <BookForm id={none} on.close={@is_adding = false}/> }
}

view TitleCell(id: BookId) {
  book = desk.records.books.get(id) else return

  <div class="book-line">
    <Cover book={book}/>
    <div class="about">
      <a class="title row-link" href="/books/{Int(id)}">{book.title}</a>
      if book.is_new(desk.today) { " " <span class="badge warning">"New"</span> }
      <small>{book.byline}</small>
    </div>
  </div>
}
