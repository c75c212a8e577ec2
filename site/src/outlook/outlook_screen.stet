import fields
import time { Date }
import extra/data_table { DataTable, FilterOption }
import ../desk
import ../layout { Layout }
import ../parts/cover { LanguageTag }
import ../parts/supply { SupplyBadge }
import ../parts/words
import ../rules/languages { Language }
import ../rules/outlook { Need, Prospect, Supply }

pub data Row {
  id: Text,
  name: Text,
  household: Int,
  language: Language,
  levels: Text,
  had: Int,
  left: Int,
  last_visit: Date?,
  supply: Supply,
}

pub Row is fields.Fields

fn row_for(prospect: Prospect) -> Row? {
  Prospect { skill, had, left, last_visit, supply, .. } = prospect
  reader = try desk.records.readers.get(prospect.reader)
  Row {
    id: "{Int(prospect.reader)} {skill.language.name}",
    name: desk.records.full_name(reader),
    household: Int(reader.household),
    language: skill.language,
    levels: words.levels(skill),
    had,
    left,
    last_visit,
    supply,
  }
}

fn columns() -> List<data_table.Column> {
  languages = Language.all.map(it => FilterOption { value: it.name, label: it.label })
  supplies = Supply.all.map(it => FilterOption { value: it.name, label: it.label })
  [
    data_table.column("name", "Reader"),
    data_table.column("language", "Language", options: languages, also_shows: ["levels"]),
    data_table.column("left", "Still to read", searchable: false),
    data_table.column("last_visit", "Could run out"),
    data_table.column("supply", "Outlook", options: supplies),
  ]
}

view Outlook() at "/outlook" in Layout {
  live table = data_table.table(desk.prospects.filter_map(row_for), row => row.id, columns())
  live needs = outlook.needs(desk.prospects)

  <title>"Running low · Reader Book"</title>
  <header>
    <hgroup>
      <h1>"Running low"</h1>
      <p>
        "Who could have had every suitable book in one of their languages within 90 days, and what would help them."
      </p>
    </hgroup>
  </header>
  if @needs.is_empty() { <p class="empty">"Nobody is about to run out of books."</p> }
  <div class="cards">
    for need in @needs { <NeedCard need={need}/> }
  </div>
  <div class="card">
    <DataTable table={@table} label="Readers" empty="There are no readers yet.">
      view cell(row, field) {
        match field {
          "name" => <a class="title row-link" href="/households/{row.household}">{row.name}</a>
          "language" => <div>
            <LanguageTag language={row.language}/><small class="levels">{row.levels}</small>
          </div>
          "left" => <Shelf row={row}/>
          "last_visit" => "{words.running_out(row.supply, row.last_visit, desk.today)}"
          else => <SupplyBadge supply={row.supply}/>
        }
      }
    </DataTable>
  </div>
}

// The suitable titles as a row of spines, which fade once they've been read.
view Shelf(row: Row) {
  total = row.had + row.left

  <div class="shelf language-{row.language.name}">
    <span class="spines" aria-hidden="true" style.width="{min(total, 24) * 8}px">
      <span style.width="{row.left * 100 / max(total, 1)}%"></span>
    </span>
    <span class="count"><b>"{row.left}"</b> " of {total}"</span>
  </div>
}

view NeedCard(need: Need) {
  <article class="card stack need language-{need.language.name}">
    <hgroup>
      <h2><LanguageTag language={need.language}/></h2>
      <p>"{need.readers.with_noun("reader is", "readers are")} short of books"</p>
    </hgroup>
    <h4>"How many of them another title would help"</h4>
    <dl>
      for (level, readers) in need.by_level key level {
        <dt>{level.label}</dt>
        <dd>
          <span class="bar" style.width="{readers * 70 / max(need.readers, 1)}%"></span>"{readers}"
        </dd>
      }
    </dl>
    for gap in need.gaps key gap {
      <p class="gap">
        "Part {gap.number} of " <b>{gap.series}</b> " is holding up the rest of its series."
      </p>
    }
  </article>
}
