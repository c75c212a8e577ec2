// The two ways to reserve: by picking a title for a reader, or a reader for a title. Those that
// would be refused are listed too, last and marked, so that the librarian can see why.
import icons { Icon }
import locale
import text_search
import widgets/combobox
import widgets/dialog
import ../desk
import ../parts/book_picker { BookPicker, Choice }
import ../rules/ids { BookId, ReaderId }
import ../rules/refusals { Refusal }
import ../rules/reservations

pub view ReserveForReader(id: ReaderId, name: Str) {
  var is_open = false

  <button class="ghost small" aria-label="Reserve a title for {name}" on.click={@is_open = true}>
    <Icon name={icons.bookmark_plus}/>"Reserve"
  </button>
  if @is_open {
    <TitleDialog id={id} name={name} on.close={@is_open = false}/>
  }
}

pub view ReserveTitle(book: BookId) {
  var is_open = false

  <button class="end" on.click={@is_open = true}>
    <Icon name={icons.bookmark_plus}/>"Reserve"
  </button>
  if @is_open { <ReaderDialog book={book} on.close={@is_open = false}/> }
}

view TitleDialog(id: ReaderId, name: Str, on.close) {
  var problem = ""
  live choices = desk.records.books.keys().map(book => Choice { book, warning: mark(id, book) })

  <Frame title="Reserve a title for {name}" problem={@problem} on.close={on.close()}>
    <BookPicker
      choices={@choices}
      when_empty="There are no books yet."
      on.pick={if try_reserve(id, value.book) is some(why) { @problem = why } else { on.close() }}
    />
  </Frame>
}

data Candidate { id: ReaderId, name: Text, warning: Text }

view ReaderDialog(book: BookId, on.close) {
  var problem = ""
  var search = ""
  live found = candidates(book, @search)

  title = desk.records.books.get(book)?.title else return

  <Frame title="Reserve {title}" problem={@problem} on.close={on.close()}>
    <div class="picker">
      <combobox.Combobox
        aria-label="Find a reader"
        placeholder="Reader or household"
        autofocus
        mode={:always_open}
        text={@search}
        options={@found}
        no_options="No reader matches that."
        on.input={@search = value}
        on.pick={if try_reserve(value.id, book) is some(why) { @problem = why } else { on.close() }}
      >
        view row(it) {
          <span class="name">{it.name}</span>
          if not it.warning.is_empty() { <span class="badge warning">{it.warning}</span> }
        }
      </combobox.Combobox>
    </div>
  </Frame>
}

fn candidates(book: BookId, search: Str) -> List<Candidate> {
  var found = desk.records.readers
    .map((id, reader) => Candidate {
      id,
      name: desk.records.full_name(reader),
      warning: mark(id, book),
    })
    .filter(it => text_search.contains(it.name, search.trim()))
  locale.sort_by(edit found, it => it.name)
  found.sorted_by(it => not it.warning.is_empty())
}

view Frame(title: Str, problem: Str, children: view(), on.close) {
  <dialog.Dialog aria-label={title} on.close={on.close()}>
    <div class="stack">
      <h2>{title}</h2>
      children()
      if not problem.is_empty() { <p class="alert danger" role="alert">{problem}</p> }
      <div class="row"><button class="end" on.click={on.close()}>"Cancel"</button></div>
    </div>
  </dialog.Dialog>
}

fn mark(id: ReaderId, book: BookId) -> Text {
  match reservations.objection(desk.records, id, book) {
    some(:other_language) => "Not their language"
    some(:already_had) => "Has had it"
    some(:reserved_twice) => "Already reserved"
    some(:too_many) => "Has five reserved"
    else => ""
  }
}

// Returns why it was refused, if it was.
fn try_reserve(id: ReaderId, book: BookId) -> Text? {
  title = copy (desk.records.books.get(book)?.title else return Refusal.gone.message())
  name = copy (desk.records.readers.get(id)?.name else return Refusal.gone.message())
  desk.revise(
    "{title} is reserved for {name}.",
    (edit records) => reservations.reserve(edit records, id, book, desk.today),
  ) catch refusal {
    return refusal.message()
  }

  none
}
