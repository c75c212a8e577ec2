// What the page says of a copy that's dealt to someone.
import time { Date }
import ../desk
import ../parts/words
import ../rules/ids { ReaderId }
import ../rules/kept { Kept }

const stays_aboard = "Stays aboard"

// On the trip, a turn is the household's, even if someone there has reserved the title.
pub fn note(item: Kept) -> Text {
  promise = item.promise else return stays_aboard
  match promise.purpose {
    :turn => kept_for_household(promise.reader, promise.visit)
    :reservation => kept_for_reader(promise.reader, promise.visit)
  }
}

// In the list to add by hand, a reader who has reserved their household's turn is named.
pub fn mark(item: Kept, trip: Date) -> Text {
  promise = item.promise else {
    return if item.dealt.visit == trip { "Wanted on this trip" } else { stays_aboard }
  }

  if desk.records.has_reserved(promise.reader, promise.book) {
    kept_for_reader(promise.reader, promise.visit)
  } else {
    kept_for_household(promise.reader, promise.visit)
  }
}

fn kept_for_household(id: ReaderId, visit: Date) -> Text {
  kept_for(desk.records.household_of(id)?.name else return "", visit)
}

// A reader's household is named too if another reader has the same name.
fn kept_for_reader(id: ReaderId, visit: Date) -> Text {
  reader = desk.records.readers.get(id) else return ""
  has_namesake = desk.records.readers.any((other, it) => other != id and it.name == reader.name)
  kept_for(if has_namesake { desk.records.full_name(reader) } else { reader.name }, visit)
}

fn kept_for(name: Str, visit: Date) -> Text { "Kept for {name}, {words.day(visit, desk.today)}" }
