import icons { Icon }
import locale
import time { Date }
import ../desk
import ../layout { Layout }
import ../parts/words
import ../rules/call_offs
import ../rules/packing
import ../rules/sharing { Pick }
import ../rules/trips { Call }
import ./bag_card { BagCard }
import ./landscape { Landscape }
import ./panels { KeptPanels, PackingPanel, ShortagePanel }
import ./welcome { Welcome }

view NextTrip() at "/" in Layout {
  if trips.next_trip(desk.records, desk.today) is some(day) {
    <Trip day={day} key={day}/>
  } else {
    <Welcome/>
  }
}

view ChosenTrip(day: Date) at "/trips/{day}" in Layout { <Trip day={day}/> }

view Trip(day: Date) {
  live calls = trips.calls(desk.register, day)
  live plan = if day < desk.today { [] } else { packing.plan(desk.register, day, desk.today) }

  <title>"Trip on {locale.date(day)} · Reader Book"</title>
  <header>
    <hgroup>
      <h1>{locale.date(day, :full)}</h1>
      <p class="summary">{summary(@calls, day)}</p>
    </hgroup>
    if not @calls.is_empty() {
      <button on.click={Window.print()}><Icon name={icons.printer}/>"Print the slips"</button>
    }
  </header>
  for missed in trips.unfinished(desk.register, desk.today) if missed != day key missed {
    <PackedWarning day={missed}/>
  }
  <TripLinks day={day}/>
  if @calls.is_empty() {
    <p class="empty">"The bus visits nobody on this day."</p>
  } else {
    <Landscape day={day} calls={@calls}/>
    <div class="trip">
      <div class="calls">
        for call in @calls { <StopSection call={call} day={day} plan={@plan}/> }
      </div>
      <aside>
        if day >= desk.today {
          <PackingPanel day={day} calls={@calls} plan={@plan}/>
          <KeptPanels day={day}/>
        }
        <ShortagePanel day={day}/>
      </aside>
    </div>
  }
}

view PackedWarning(day: Date) {
  live can_call_off = desk.records.stops.any(
    (stop, _) => call_offs.earlier_days(desk.register, stop, desk.today).has(day)
  )

  <p class="alert warning">
    <span>
      "Bags are still packed for "
      <a href="/trips/{day}">{words.weekday_and_day(day, desk.today)}</a>
      ". Record what happened, so that their books can go out again."
      if @can_call_off {
        " If the bus never came, " <a href="/stops">"call off the visit"</a> "."
      }
    </span>
  </p>
}

fn summary(calls: [Call], day: Date) -> Text {
  bags = calls.flat_map(call => call.bags)
  [
    locale.relative_date(day, desk.today),
    calls.size.with_noun("stop", "stops"),
    bags.size.with_noun("household", "households"),
    "{bags.sum(bag => bag.size()).with_noun("book", "books")} packed",
  ].join(" · ")
}

view TripLinks(day: Date) {
  <nav class="trip-links" aria-label="Trips">
    for trip in trips.nearby(desk.register, day, desk.today, 8) key trip {
      <a
        href="/trips/{trip}"
        class.past={trip < desk.today}
        aria-current={if trip == day { "date" }}
      >
        <small>
          if trip == desk.today { "Today" } else { {locale.date(trip, :short_weekday)} }
        </small>
        " {locale.date(trip, :month_and_day)}"
      </a>
    }
  </nav>
}

view StopSection(call: Call, day: Date, plan: [Pick]) {
  stop = desk.records.stops.get(call.stop) else return

  <div class="call">
    <h2>{stop.name} " " <small>{locale.time(stop.time)}</small></h2>
    for bag in call.bags { <BagCard bag={bag} day={day} plan={plan}/> }
  </div>
}
