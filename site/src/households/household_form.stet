import router
import time { Date }
import ../desk
import ../parts/forms { FormDialog, MonthField, check_unchanged }
import ../rules/edits
import ../rules/households { Household, Stay, break_between }
import ../rules/ids { HouseholdId, StopId }
import ../rules/stops { Season }

// This leaves out its visits, which aren't on the form and may change while that's open.
fn starting_values(id: HouseholdId?) -> Household {
  if id is some(known) and desk.records.households.get(known) is some(household) {
    return Household { ..household, outcomes: Map(), missed_turns: [] }
  }

  Household { name: "", home: desk.records.stops.keys().first() else StopId(0) }
}

fn starting_stay(household: Household) -> Stay {
  other_stop = desk.records.stops.keys().first_where(stop => stop != household.home)
  household.away
    else Stay { stop: other_stop else household.home, season: Season { first: 6, last: 8 } }
}

pub view HouseholdForm(id: HouseholdId?, on.close) {
  var opened = starting_values(id)
  var household = @opened
  var moves = @household.away is not none
  var stay = starting_stay(@household)
  var first_day = @household.break_days?.first
  var last_day = @household.break_days?.last
  var problem = ""

  fn save() {
    break_days = break_between(@first_day, @last_day) catch refusal {
      @problem = refusal.message()
      return
    }

    entered = Household { ..@household, away: if @moves { @stay } else { none }, break_days }
    var saved = HouseholdId(0)
    desk.revise("{entered.name.trim()} is saved.", (edit records) => {
      if id is not none { check_unchanged(@opened, starting_values(id)) }
      saved = edits.save_household(edit records, id, entered)
    }) catch refusal {
      @problem = refusal.message_on_household_form()
      return
    }

    on.close()
    if id is none { router.push("/households/{Int(saved)}") }
  }

  <FormDialog
    title={if id is none { "Add a household" } else { "Edit the household" }}
    problem={@problem}
    on.save={save()}
    on.close={on.close()}
  >
    <label>"Name" <input value={edit @household.name} autofocus/></label>
    <StopField label="Stop" stop={edit @household.home}/>
    <label>
      <input type="checkbox" checked={edit @moves}/>"Spends part of the year by another stop"
    </label>
    if @moves {
      <StopField label="Other stop" stop={edit @stay.stop}/>
      <div class="pair">
        <MonthField label="From the start of" month={edit @stay.season.first}/>
        <MonthField label="To the end of" month={edit @stay.season.last}/>
      </div>
    }
    <BreakFields first={edit @first_day} last={edit @last_day}/>
  </FormDialog>
}

view BreakFields(edit first: Date?, edit last: Date?) {
  <fieldset>
    <legend>"Break, when the bus doesn't visit"</legend>
    <div class="pair">
      <label>"First day" <input type="date" value={edit @first}/></label>
      <label>"Last day, if known" <input type="date" value={edit @last}/></label>
    </div>
    // A phone's date picker may have no way to empty its field.
    <div class="row">
      <button
        type="button"
        class="small"
        disabled={@first is none and @last is none}
        on.click={
          @first = none
          @last = none
        }
      >
        "Clear the break"
      </button>
    </div>
  </fieldset>
}

view StopField(label: Str, edit stop: StopId) {
  <label>
    {label}
    <select value={Int(@stop)} on.change={@stop = StopId(value)}>
      for id, choice in desk.records.stops { <option value="{Int(id)}">{choice.name}</option> }
    </select>
  </label>
}
