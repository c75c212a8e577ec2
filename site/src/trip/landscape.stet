import locale
import time { Date }
import ../desk
import ../rules/trips { Call }

table season_of(month: Int) -> Literal {
  5..=8  => "summer"
  9..=10 => "autumn"
  else   => "winter"
}

// The day's road, with the bus at the first stop that isn't done, or past the last one.
pub view Landscape(day: Date, calls: [Call]) {
  reached = calls.find_where(call => not call.is_done())
  percent = if reached is some(at) {
    (2 * at + 1) * 50 / calls.size
  } else if calls.is_empty() {
    15
  } else {
    94
  }

  <div class="landscape {season_of(day.month)}">
    <Fells/>
    <div class="bus" style.left="{percent}%"><Bus/></div>
    <ol aria-label="Route">
      for i, call in calls {
        stop = desk.records.stops.get(call.stop) else continue
        <li class.done={call.is_done()} aria-current={if reached == i { "step" }}>
          <b>{stop.name}</b> " " <small>{locale.time(stop.time)}</small>
        </li>
      }
    </ol>
  </div>
}

view Fells() {
  <svg class="fells" viewBox="0 0 1200 130" preserveAspectRatio="xMidYMax slice" aria-hidden="true">
    <path class="aurora" d="M0 40C150 0 260 60 420 30S700 -5 860 28 1100 50 1200 12"/>
    <circle class="sun" cx="760" cy="42" r="17"/>
    <path class="far" d="M0 84Q110 34 230 70T470 58Q570 22 680 68T930 62Q1060 26 1200 76V130H0Z"/>
    <path class="near" d="M0 104Q160 72 330 100T700 96Q880 70 1020 98T1200 94V130H0Z"/>
    for x in [40, 66, 84, 300, 322, 420, 446, 464, 700, 790, 812, 872, 1090, 1116, 1160] {
      <path
        class="spruce"
        transform="translate({x} {92 + x % 13})"
        d="M0 0l6 12h-3l6 12H-9l6-12h-3z"
      />
    }
  </svg>
}

view Bus() {
  <svg viewBox="0 0 96 46" aria-hidden="true">
    <path d="M6 2h74q9 0 11 9l3 14v11q0 3-3 3H5q-3 0-3-3V6q0-4 4-4z" fill="#f2c230"/>
    <path d="M2 28h92v4H2z" fill="#c8372d"/>
    <path d="M8 8h56v15H8zM70 8h13q3 0 4 4l2 11H70z" fill="#17304f"/>
    for i, height in [11, 8, 12, 9, 12, 10, 8, 11] key i {
      <rect
        x="{11 + i * 13 / 2}"
        y="{23 - height}"
        width="5"
        height="{height}"
        fill="hsl({i * 97} 60% 70%)"
      />
    }
    for x in [22, 74] {
      <circle cx="{x}" cy="39" r="5" fill="#dde" stroke="#1c2430" stroke-width="4"/>
    }
  </svg>
}
