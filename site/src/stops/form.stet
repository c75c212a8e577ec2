import locale
import time { TimeOfDay }
import ../desk
import ../parts/forms { FormDialog, MonthField, check_unchanged }
import ../parts/words
import ../rules/edits
import ../rules/ids { StopId }
import ../rules/stops { Season, Stop, Week }

const all_weeks: List<Week> = [1, 2, 3, 4]

// This leaves out its single days, which aren't on the form and may change while that's open.
fn starting_values(id: StopId?) -> Stop {
  if id is some(known) and desk.records.stops.get(known) is some(stop) {
    return Stop { ..stop, canceled: [], extra: [] }
  }

  Stop {
    name: "",
    weekday: 1,
    weeks: [1],
    time: TimeOfDay { hour: 10, minute: 0, second: 0, ms: 0 },
  }
}

pub view StopForm(id: StopId?, on.close) {
  var opened = starting_values(id)
  var stop = @opened
  var problem = ""

  fn save() {
    desk.revise("{@stop.name.trim()} is saved.", (edit records) => {
      check_unchanged(@opened, starting_values(id))
      _ = edits.save_stop(edit records, id, @stop)
    }) catch refusal {
      @problem = refusal.message()
      return
    }

    on.close()
  }

  fn set_week(week: Week, is_served: Bool) {
    @stop.weeks.retain(other => other != week)
    if is_served { @stop.weeks.push(week) }
  }

  <FormDialog
    title={if id is none { "Add a stop" } else { "Edit the stop" }}
    problem={@problem}
    on.save={save()}
    on.close={on.close()}
  >
    <label>"Name" <input value={edit @stop.name} autofocus/></label>
    <div class="pair">
      <label>
        "Day"
        <select value={edit @stop.weekday}>
          for weekday in 1..=7 {
            <option value="{weekday}">{locale.weekday_name(weekday)}</option>
          }
        </select>
      </label>
      <label>"Time" <input type="time" required value={edit @stop.time}/></label>
    </div>
    <fieldset>
      <legend>"Which {locale.weekday_name(@stop.weekday)}s of the month"</legend>
      <div class="row">
        for week in all_weeks {
          <label>
            <input
              type="checkbox"
              checked={@stop.weeks.has(week)}
              on.change={set_week(week, checked)}
            />
            {words.ordinal(week)}
          </label>
        }
      </div>
    </fieldset>
    <div class="pair">
      <MonthField label="Season starts in" month={edit @stop.season.first}/>
      <MonthField label="Season ends after" month={edit @stop.season.last}/>
    </div>
  </FormDialog>
}

pub view ExtraVisitForm(id: StopId, on.close) {
  var day: time.Date? = none
  var problem = ""

  fn save() {
    chosen = copy (@day else return)
    desk.revise(
      "The visit is added.",
      (edit records) => edits.set_served(edit records, id, chosen, true),
    ) catch refusal {
      @problem = refusal.message()
      return
    }

    on.close()
  }

  <FormDialog title="Add an extra visit" problem={@problem} on.save={save()} on.close={on.close()}>
    <label>
      "Date" <input type="date" required min="{desk.today}" value={edit @day} autofocus/>
    </label>
  </FormDialog>
}
