import icons { Icon }
import locale
import time { Date }
import ../desk
import ../layout { Layout }
import ../parts/words
import ../rules/call_offs
import ../rules/edits
import ../rules/ids { StopId }
import ../rules/stops { Stop }
import ./form { ExtraVisitForm, StopForm }

const visits_shown = 4

view Stops() at "/stops" in Layout {
  var is_adding = false

  <title>"Stops · Reader Book"</title>
  <header>
    <hgroup>
      <h1>"Stops"</h1>
      <p>"When the timetable changes, due dates move to a day when the bus comes."</p>
    </hgroup>
    <button class="primary" on.click={@is_adding = true}>
      <Icon name={icons.plus}/>"Add a stop"
    </button>
  </header>
  if desk.records.stops.is_empty() {
    <p class="empty">"There are no stops yet. Add the first place where the bus calls."</p>
  }
  <div class="cards" tabindex="-1">
    for id, stop in desk.records.stops { <StopCard id={id} stop={stop}/> }
  </div>
  if @is_adding { <StopForm id={none} on.close={@is_adding = false}/> }
}

view StopCard(id: StopId, stop: Stop) {
  var is_editing = false
  var is_adding_visit = false
  live days = call_offs.earlier_days(desk.register, id, desk.today)
    + stop.coming_days(desk.today, visits_shown)

  households = desk.records.households.values().filter(it => it.uses(id)).map(it => it.name)

  <article class="card stack stop" aria-label={stop.name}>
    <div class="heading">
      <hgroup>
        <h2>{stop.name}</h2>
        <p class="schedule">{words.schedule(stop)}</p>
      </hgroup>
      <button
        class="ghost icon"
        aria-label="Edit {stop.name}"
        data-tip="Edit"
        on.click={@is_editing = true}
      >
        <Icon name={icons.pencil}/>
      </button>
      <button
        class="ghost icon"
        aria-label="Remove {stop.name}"
        data-tip="Remove"
        on.click={desk.try_revise(
          "{stop.name} is removed.",
          (edit it) => edits.remove_stop(edit it, id),
        )}
      >
        <Icon name={icons.trash_2}/>
      </button>
    </div>
    <div class="year" aria-hidden="true">
      for month in 1..=12 {
        <span class.open={stop.season.has(month)} class.now={month == desk.today.month}>
          {locale.month_name(month, short: true)}
        </span>
      }
    </div>
    <p class="muted users">
      if households.is_empty() {
        "No household uses it yet."
      } else {
        "For {locale.list(households)}"
      }
    </p>
    <ul class="list visits">
      for day in @days key day {
        <VisitRow id={id} stop={stop} day={day}/>
      }
    </ul>
    <button
      class="ghost"
      aria-label="Add an extra visit to {stop.name}"
      on.click={@is_adding_visit = true}
    >
      <Icon name={icons.calendar_plus}/>"Add an extra visit"
    </button>
    if @is_editing { <StopForm id={id} on.close={@is_editing = false}/> }
    if @is_adding_visit {
      <ExtraVisitForm id={id} on.close={@is_adding_visit = false}/>
    }
  </article>
}

view VisitRow(id: StopId, stop: Stop, day: Date) {
  fn call_off() {
    desk.try_change_and_report(
      "The visit is called off.",
      (edit it) => call_offs.call_off(edit it, id, day, desk.today),
    )
  }

  fn put_back() {
    desk.try_revise("The visit is back on.", (edit it) => edits.set_served(edit it, id, day, true))
  }

  date = words.weekday_and_day(day, desk.today)

  <li>
    if stop.is_served(day) {
      <div>
        <a href="/trips/{day}">{date}</a> if stop.extra.has(day) {
          " " <span class="badge">"Extra"</span>
        }
        if day < desk.today { " " <span class="badge warning">"Not recorded"</span> }
      </div>
      <button class="ghost small" aria-label="Call off {stop.name} on {date}" on.click={call_off()}>
        "Call off"
      </button>
    } else {
      <div><del>{date}</del> " " <span class="badge warning">"Called off"</span></div>
      <button class="ghost small" aria-label="Put back {stop.name} on {date}" on.click={put_back()}>
        "Put back"
      </button>
    }
  </li>
}
