import icons { Icon }
import router
import widgets/dialog
import ../desk
import ../layout { Layout, NotFound }
import ../parts/loan_line { LoanLine }
import ../parts/words
import ../rules/edits
import ../rules/households { Household }
import ../rules/ids { HouseholdId }
import ../rules/visits
import ./household_form { HouseholdForm }
import ./households_screen { BreakNote, whereabouts }
import ./reader_card { ReaderCard }
import ./reader_form { ReaderForm }

view HouseholdScreen(number: Int) at "/households/{number}" in Layout {
  if desk.records.households.get(HouseholdId(number)) is some(household) {
    <Details id={HouseholdId(number)} household={household}/>
  } else {
    <NotFound what="household"/>
  }
}

view Details(id: HouseholdId, household: Household) {
  var is_editing = false
  var is_adding_reader = false
  live members = desk.records.members(id)
  live at_home = visits.at_home(desk.register, id)

  fn remove() {
    detail = "Its readers go too, with the record of which books they've had."
    if not await dialog.confirm(
      "Remove {household.name}?",
      detail: detail,
      accept: "Remove them",
      is_destructive: true,
    ) {
      return
    }

    desk.try_revise(
      "{household.name} is removed.",
      (edit records) => edits.remove_household(edit records, id),
    )
    if not desk.records.households.has(id) { router.replace("/households") }
  }

  <title>"{household.name} · Reader Book"</title>
  <header>
    <hgroup>
      <h1>{household.name}</h1>
      <p class="whereabouts">{whereabouts(household)} " · " <NextVisit household={household}/></p>
      <BreakNote household={household}/>
    </hgroup>
    <div class="row">
      <button class="ghost" on.click={@is_editing = true}><Icon name={icons.pencil}/>"Edit"</button>
      <button class="ghost" on.click={await remove()}><Icon name={icons.trash_2}/>"Remove"</button>
      <button class="primary" on.click={@is_adding_reader = true}>
        <Icon name={icons.plus}/>"Add a reader"
      </button>
    </div>
  </header>
  if @members.is_empty() {
    <p class="empty">"Nobody here reads yet. Add each reader, with their languages."</p>
  }
  <div class="cards roomy" tabindex="-1">
    for member in @members key member { <ReaderCard id={member}/> }
    if not @at_home.is_empty() {
      <div class="card at-home">
        <h2>"On loan"</h2>
        <ul class="books">
          for item in @at_home key item { <LoanLine id={item} day={desk.today}/> }
        </ul>
      </div>
    }
  </div>
  if @is_editing { <HouseholdForm id={id} on.close={@is_editing = false}/> }
  if @is_adding_reader {
    <ReaderForm id={none} household={id} on.close={@is_adding_reader = false}/>
  }
}

view NextVisit(household: Household) {
  if household.next_open_visit(desk.records.stops, desk.today) is some(day) {
    "Next visit " <a href="/trips/{day}">{words.weekday_and_day(day, desk.today)}</a>
  } else if household.break_days is some(days) and not days.is_over(desk.today) {
    "No visit is planned"
  } else {
    <span class="danger">"The bus never calls while they're there."</span>
  }
}
