import icons { Icon }
import time { Date }
import ../desk
import ../parts/book_line { BookLine }
import ../parts/cover { LanguageTag }
import ../rules/kept { Kept }
import ../rules/packing
import ../rules/sharing { Pick }
import ../rules/trips { Call }
import ./kept_notes

const most_listed = 5

pub view PackingPanel(day: Date, calls: [Call], plan: [Pick]) {
  bags = calls.flat_map(call => call.bags)
  books = plan.size.with_noun("book", "books")
  is_begun = bags.any(bag => bag.size() > 0)

  <div class="card packing" class.ready={not plan.is_empty()} tabindex="-1">
    if calls.all(call => call.is_done()) {
      <h2>"The trip is done"</h2>
      <p>"{bags.sum(bag => bag.size()).with_noun("book", "books")} went out."</p>
    } else if plan.is_empty() {
      <h2>
        if is_begun { "The bags are packed" } else { "Nothing to pack" }
      </h2>
      <p>
        "A book that's due back counts only once it's aboard. Mark returns as they come, and you can top up the bags that are still to go."
      </p>
    } else {
      <h2>
        if is_begun { "Room for more" } else { "Ready to pack" }
      </h2>
      <p>"{books} from the shelves can go in the bags."</p>
      <button
        class="primary"
        on.click={desk.try_change(
          "Packed {books}.",
          (edit it) => _ = packing.pack_trip(edit it, day, desk.today),
        )}
      >
        <Icon name={icons.package_plus}/>
        if is_begun { "Top up the bags" } else { "Pack the bags" }
      </button>
    }
  </div>
}

// The copies that are aboard, but are waiting for a turn or a reservation on another trip.
pub view KeptPanels(day: Date) {
  live copies = kept.on_trip(desk.register, day, desk.today).filter(it => it.dealt.visit != day)
  live for_turns = @copies.filter(it => it.promise?.purpose == :turn)
  live for_reservations = @copies.filter(it => it.promise?.purpose == :reservation)
  live for_others = @copies.filter(it => it.promise is none)

  if not @for_turns.is_empty() {
    <div class="card kept">
      <h2>"Kept for their turn"</h2>
      <p>
        "A new title goes to the household that has waited longest for a turn, even if it's on another trip."
      </p>
      <KeptList copies={@for_turns}/>
    </div>
  }
  if not @for_reservations.is_empty() {
    <div class="card held">
      <h2>"Kept for a reservation"</h2>
      <KeptList copies={@for_reservations}/>
    </div>
  }
  if not @for_others.is_empty() {
    <div class="card">
      <h2>"Not for this trip"</h2>
      <p>"It's too early to say who gets these."</p>
      <KeptList copies={@for_others}/>
    </div>
  }
}

view KeptList(copies: [Kept]) {
  <ul class="books">
    for it in copies key it.dealt.item {
      <BookLine id={it.dealt.book} note={kept_notes.note(it)}/>
    }
  </ul>
}

// The readers on this trip who are short of books.
pub view ShortagePanel(day: Date) {
  live short =
    desk.prospects.filter(it => it.supply != :enough and desk.records.bus_visits(it.reader, day))

  if not @short.is_empty() {
    <div class="card short">
      <h2><a href="/outlook">"Running low on this trip"</a></h2>
      <ul>
        for i, it in @short key i {
          reader = desk.records.readers.get(it.reader) else continue
          if i < most_listed {
            <li>
              <b>{reader.name}</b> " "
              <LanguageTag language={it.skill.language}/> " "
              <span>"{it.left} left"</span>
            </li>
          }
        }
      </ul>
      if @short.size > most_listed { <p>"And {@short.size - most_listed} more."</p> }
    </div>
  }
}
