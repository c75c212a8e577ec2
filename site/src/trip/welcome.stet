import icons { Icon }
import ../desk
import ./landscape { Landscape }

// Stands in for the trip until there's a household for the bus to visit.
pub view Welcome() {
  records = desk.records

  <title>"Library Bus Reader Book"</title>
  <header>
    <hgroup>
      <h1>"No trips yet"</h1>
      <p>"A trip appears for each day on which the bus visits a household."</p>
    </hgroup>
  </header>
  <Landscape day={desk.today} calls={[]}/>
  <div class="cards">
    <Step to="/stops" title="1. Add the stops" is_done={not records.stops.is_empty()}>
      "Say on which days the bus calls, and in which months."
    </Step>
    <Step to="/households" title="2. Add the readers" is_done={not records.readers.is_empty()}>
      "Put each in a household, with their languages and levels."
    </Step>
    <Step to="/books" title="3. Add the books" is_done={not records.books.is_empty()}>
      "Give each its language, its level and its place in a series."
    </Step>
  </div>
}

view Step(to: Href, title: Str, is_done: Bool, children: view()) {
  <div class="card stack">
    <div class="row">
      <h2><a href={to}>{title}</a></h2>
      if is_done {
        <span class="badge success end"><Icon name={icons.check}/>"Begun"</span>
      }
    </div>
    <p class="muted">children()</p>
  </div>
}
