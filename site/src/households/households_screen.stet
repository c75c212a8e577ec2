import avatar { Avatar }
import icons { Icon }
import locale
import text_search
import ../desk
import ../layout { Layout }
import ../parts/cover { LanguageTag }
import ../parts/words
import ../rules/households { Household }
import ../rules/ids { HouseholdId }
import ./household_form { HouseholdForm }

view Households(edit search: Text = "") at "/households" in Layout {
  var is_adding = false
  live found = matching(@search)

  <title>"Readers · Reader Book"</title>
  <header>
    <hgroup>
      <h1>"Readers"</h1>
      <p>
        "{desk.records.readers.size.with_noun("reader", "readers")} in {desk.records.households.size.with_noun("household", "households")}"
      </p>
    </hgroup>
    <button class="primary" disabled={desk.records.stops.is_empty()} on.click={@is_adding = true}>
      <Icon name={icons.plus}/>"Add a household"
    </button>
  </header>
  if desk.records.stops.is_empty() {
    <p class="empty">
      <span>"A household needs a stop, so " <a href="/stops">"add a stop"</a> " first."</span>
    </p>
  } else if desk.records.households.is_empty() {
    <p class="empty">"There are no households yet. Each one gets its own bag."</p>
  } else {
    <input
      type="search"
      aria-label="Search"
      placeholder="Find a reader or a household"
      value={edit @search}
    />
    if @found.is_empty() { <p class="empty">"Nobody matches that."</p> }
    <div class="cards">
      for id in @found key id { <HouseholdCard id={id}/> }
    </div>
  }
  if @is_adding { <HouseholdForm id={none} on.close={@is_adding = false}/> }
}

fn matching(search: Str) -> List<HouseholdId> {
  records = desk.records
  var found = records.households.keys().filter(id => {
    names = records.members(id).map(member => records.readers[member].name)
    text_search.contains("{names.join(" ")} {records.households[id].name}", search.trim())
  })

  locale.sort_by(edit found, id => records.households[id].name)
  found
}

view HouseholdCard(id: HouseholdId) {
  household = desk.records.households.get(id) else return

  <a class="card stack household" href="/households/{Int(id)}" aria-label={household.name}>
    <hgroup>
      <h2>{household.name}</h2>
      <p>{whereabouts(household)}</p>
      <BreakNote household={household}/>
    </hgroup>
    for member in desk.records.members(id) key member {
      reader = desk.records.readers.get(member) else continue
      <div class="member">
        <Avatar name={reader.name}/>
        <div>
          <b>{reader.name}</b>
          for skill in reader.skills key skill.language {
            <small><LanguageTag language={skill.language}/> " · {words.levels(skill)}"</small>
          }
        </div>
      </div>
    }
  </a>
}

pub view BreakNote(household: Household) {
  if household.break_days is some(days) and not days.is_over(desk.today) {
    <p class="break warning">{words.break_days(days, desk.today)}</p>
  }
}

pub fn whereabouts(household: Household) -> Text {
  home = desk.records.stops.get(household.home)?.name else ""
  stay = household.away else return home
  "{home}, but {desk.records.stops.get(stay.stop)?.name else ""} {words.season(stay.season)}"
}
