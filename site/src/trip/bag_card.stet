import icons { Icon }
import time { Date }
import ../desk
import ../parts/book_line { BookLine }
import ../parts/words
import ../rules/trips { Bag, Packed, Portion }

pub view BagCard(bag: Bag, day: Date) {
  household = desk.records.households.get(bag.household) else return

  <article class="card bag" aria-label="{household.name}'s bag">
    <header>
      <Icon name={icons.shopping_bag}/>
      <h3><a href="/households/{Int(bag.household)}">{household.name}</a></h3>
      if bag.due is some(due) {
        <span class="due">"Due back {words.weekday_and_day(due, desk.today)}"</span>
      }
    </header>
    for portion in bag.portions { <PortionList portion={portion} day={day}/> }
  </article>
}

view PortionList(portion: Portion, day: Date) {
  reader = desk.records.readers.get(portion.reader) else return

  <div class="portion">
    <h4>"For {reader.name}"</h4>
    <ul class="books">
      for packed in portion.books { <PackedLine packed={packed} day={day}/> }
    </ul>
  </div>
}

view PackedLine(packed: Packed, day: Date) {
  book = desk.records.books.get(packed.book) else return

  <BookLine id={packed.book}>
    if packed.is_repeat {
      <span class="badge">"Asked again"</span>
    } else if book.is_new(day) {
      <span class="badge warning">"New"</span>
    }
  </BookLine>
}
