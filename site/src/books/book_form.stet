import text_search
import time { Date }
import widgets/combobox
import ../desk
import ../parts/forms { FormDialog, check_unchanged }
import ../rules/books { Book, Part, PartNumber }
import ../rules/edits
import ../rules/ids { BookId }
import ../rules/languages { Language, Level }
import ../rules/refusals { Refusal }

type CopyCount = Int where 0 <= it <= 99, "Add from 0 to 99 copies."

// What's on the form, where a language has yet to be chosen and a series may be blank.
data Entry {
  title: Text = "",
  byline: Text = "",
  language: Language? = none,
  level: Level = :easy,
  series: Text = "",
  number: PartNumber = 1,
  is_dated: Bool = false,
  arrived: Date,
}

fn starting_values(id: BookId?) -> Entry {
  known = id else return Entry { arrived: desk.today }
  book = desk.records.books.get(known) else return Entry { arrived: desk.today }
  Entry {
    title: book.title,
    byline: book.byline,
    language: book.language,
    level: book.level,
    series: book.part?.series else "",
    number: book.part?.number else 1,
    is_dated: book.arrived is not none,
    arrived: book.arrived else desk.today,
  }
}

fn Entry.book(self) -> Book? {
  Book {
    title: @title,
    byline: @byline,
    language: try @language,
    level: @level,
    part: if @series.is_blank() { none } else { Part { series: @series, number: @number } },
    arrived: if @is_dated { @arrived } else { none },
  }
}

// Returns the series in the entry's language that match what's been typed.
fn Entry.known_series(self) -> List<Text> {
  names = desk.records.books.values()
    .filter(book => book.language == @language)
    .filter_map(book => book.part?.series)
  Set.of(names).keys().filter(name => text_search.contains(name, @series.trim()))
}

pub view BookForm(id: BookId?, on.close) {
  var entry = starting_values(id)
  var opened = @entry.book()
  var copies: CopyCount = 1
  var problem = ""

  fn save() {
    book = @entry.book() else {
      @problem = Refusal.no_book_language.message()
      return
    }

    done = "{book.title.trim()} is saved."
    {
      if id is none {
        desk.change(done, (edit it) => edits.add_book(edit it, book, @copies, desk.today))
      } else {
        desk.revise(done, (edit records) => {
          check_unchanged(@opened, starting_values(id).book())
          _ = edits.save_book(edit records, id, book, desk.today)
        })
      }
    } catch refusal {
      @problem = refusal.message()
      return
    }

    on.close()
  }

  <FormDialog
    title={if id is none { "Add a book" } else { "Edit the book" }}
    problem={@problem}
    on.save={save()}
    on.close={on.close()}
  >
    <label>"Title" <input value={edit @entry.title} autofocus/></label>
    <label>"Author or note" <input value={edit @entry.byline}/></label>
    <div class="pair">
      <label>
        "Language"
        <select value={edit @entry.language}>
          <option value="">"Choose one"</option>
          for language in Language.all { <option value={language.name}>{language.label}</option> }
        </select>
      </label>
      <label>
        "Level"
        <select value={edit @entry.level}>
          for level in Level.all { <option value={level.name}>{level.label}</option> }
        </select>
      </label>
    </div>
    <SeriesFields entry={edit @entry}/>
    <label>
      <input type="checkbox" checked={edit @entry.is_dated}/>
      "New title, shared in turn for its first year"
    </label>
    <div class="pair">
      if @entry.is_dated {
        <label>"Arrived" <input type="date" required value={edit @entry.arrived}/></label>
      }
      if id is none {
        <label>
          "Copies" <input type="number" min="0" max="99" required value={edit @copies}/>
        </label>
      }
    </div>
  </FormDialog>
}

view SeriesFields(edit entry: Entry) {
  <div class="pair">
    <label>
      "Series, if any"
      <combobox.Combobox
        aria-label="Series, if any"
        text={@entry.series}
        options={@entry.known_series()}
        on.input={@entry.series = value}
        on.pick={@entry.series = value}
      >
        view row(name) { {name} }
      </combobox.Combobox>
    </label>
    <label>
      "Part"
      <input
        type="number"
        min="1"
        max="99"
        required
        disabled={@entry.series.is_blank()}
        value={edit @entry.number}
      />
    </label>
  </div>
}
