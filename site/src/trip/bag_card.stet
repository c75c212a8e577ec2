import icons { Icon }
import time { Date }
import ../desk
import ../parts/book_line { BookLine }
import ../parts/loan_line { LoanLine }
import ../parts/words
import ../reservations/reserve_dialogs { ReserveForReader }
import ../rules/households { Outcome }
import ../rules/ids { ReaderId }
import ../rules/sharing { Pick }
import ../rules/trips { Bag, Packed, Portion }
import ../rules/visits
import ./add_book { AddBookDialog, why_no_loan }

// `plan` is what packing would add to the trip's bags now.
pub view BagCard(bag: Bag, day: Date, plan: [Pick]) {
  household = desk.records.households.get(bag.household) else return

  <article class="card bag" aria-label="{household.name}'s bag" tabindex="-1">
    <header>
      <Icon name={icons.shopping_bag}/>
      <h3><a href="/households/{Int(bag.household)}">{household.name}</a></h3>
      if bag.due is some(due) {
        <span class="due">"Due back {words.weekday_and_day(due, desk.today)}"</span>
      }
    </header>
    <div class="going">
      if bag.outcome == :nobody_home {
        <p class="gap">"The bag's books are back on the shelf."</p>
      } else {
        for portion in bag.portions {
          <PortionList
            portion={portion}
            day={day}
            is_open={bag.outcome is none}
            is_planned={plan.any(pick => pick.reader == portion.reader)}
          />
        }
      }
      if bag.portions.is_empty() { <p class="muted">"This household has no readers yet."</p> }
    </div>
    <div class="coming">
      <h4>
        if bag.to_collect.is_empty() { "Nothing to collect" } else { "To collect" }
      </h4>
      <ul class="books">
        for item in bag.to_collect key item { <LoanLine id={item} day={day}/> }
      </ul>
    </div>
    if day <= desk.today { <Roadside bag={bag} name={household.name} day={day}/> }
  </article>
}

view Roadside(bag: Bag, name: Str, day: Date) {
  fn finish(outcome: Outcome) {
    desk.try_change(
      "",
      (edit it) => visits.finish(edit it, bag.household, day, outcome, desk.today),
    )
  }

  <footer>
    match bag.outcome {
      none => {
        <button class="primary" aria-label="Hand over to {name}" on.click={finish(:handed_over)}>
          if bag.size() == 0 {
            "Mark as visited"
          } else {
            "Hand over {bag.size().with_noun("book", "books")}"
          }
        </button>
        <button class="ghost" aria-label="Nobody home at {name}" on.click={finish(:nobody_home)}>
          "Nobody home"
        </button>
      }
      some(:handed_over) => <span class="status success" role="status">
        if bag.size() == 0 { "Visited" } else { "Handed over" }
      </span>
      some(:nobody_home) => {
        <span class="status warning" role="status">"Nobody was home"</span>
        <button
          class="ghost"
          on.click={desk.try_change(
            "",
            (edit it) => visits.reopen(edit it, bag.household, day, desk.today),
          )}
        >
          "They came after all"
        </button>
      }
    }
  </footer>
}

view PortionList(portion: Portion, day: Date, is_open: Bool, is_planned: Bool) {
  var is_adding = false

  reader = desk.records.readers.get(portion.reader) else return

  <div class="portion">
    <div class="row">
      <h4>"For {reader.name}"</h4>
      <div class="end"><ReserveForReader id={portion.reader} name={reader.name}/></div>
      <button
        class="ghost small"
        aria-label="Add a book for {reader.name}"
        on.click={@is_adding = true}
      >
        <Icon name={icons.plus}/>"Add"
      </button>
    </div>
    if @is_adding {
      <AddBookDialog id={portion.reader} day={day} on.close={@is_adding = false}/>
    }
    <ul class="books">
      for packed in portion.books {
        <PackedLine packed={packed} reader={portion.reader} day={day}/>
      }
    </ul>
    if portion.books.is_empty() {
      <p class="gap">
        if not is_open or day < desk.today {
          "Nothing this time."
        } else if is_planned {
          "Not packed yet."
        } else if why_no_loan(portion.reader, day) is some(reason) {
          {reason}
        } else {
          {why_empty(portion.reader)}
        }
      </p>
    }
  </div>
}

fn why_empty(reader: ReaderId) -> Str {
  if desk.register.copies.any((_, item) => desk.records.may_have(reader, item.book)) {
    "Nothing suitable is free just now."
  } else {
    "The library has nothing unread that suits."
  }
}

view PackedLine(packed: Packed, reader: ReaderId, day: Date) {
  book = desk.records.books.get(packed.book) else return

  <BookLine id={packed.book}>
    if packed.is_repeat {
      <span class="badge">"Asked again"</span>
    } else if book.is_new(day) {
      <span class="badge warning">"New"</span>
    }
    if desk.records.has_reserved(reader, packed.book) {
      <span class="badge primary">"Reserved"</span>
    }
    if packed.item is some(item) {
      <button
        class="ghost icon small"
        aria-label="Take out {book.title}"
        data-tip="Take it out of the bag"
        on.click={desk.try_change("", (edit it) => visits.take_out(edit it, item, desk.today))}
      >
        <Icon name={icons.x}/>
      </button>
    }
  </BookLine>
}
