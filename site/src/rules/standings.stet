// How each reservation stands today, as a book's page and a reader's page show it.
import time { Date }
import ./ids { BookId, ReaderId }
import ./kept { Kept }
import ./priority { ready_visit }
import ./queues { Snag, readiness }
import ./register { Register }
import ./reservations { queue }

// A reservation is `kept` only if it's promised the title. It's `stays_aboard` if today's trip
// deals it a copy, but who will get that can't be told.
pub type Standing = packed(day: Date) | kept(visit: Date) | stays_aboard | no_copy | not_ready(Snag)

pub data Entry { key reader: ReaderId, standing: Standing }

// Returns a title's queue. `kept_today` has the copies that are dealt for a trip today.
pub fn entries(register: Register, book: BookId, kept_today: [Kept], today: Date) -> List<Entry> {
  copies = kept_today.filter(it => it.dealt.book == book)
  queue(register.records, book)
    .map(reader => Entry { reader, standing: standing(register, reader, book, copies, today) })
}

fn standing(
  register: Register,
  id: ReaderId,
  book: BookId,
  copies: [Kept],
  today: Date,
) -> Standing {
  claim if register.records.has_reserved(id, book) and result is :stays_aboard | :no_copy {
    ready_visit(id, book, register, today, today) is not none
  }

  claim if copies.is_empty() and ready_visit(id, book, register, today, today) is not none {
    result is :no_copy
  }

  // A promise comes first, since the reservation may be ready for that trip and not for today's.
  promises = copies.filter_map(it => it.promise)
  if promises.first_where(it => it.reader == id) is some(promise) { return :kept(promise.visit) }

  for _, item in register.copies {
    if item.book == book and item.place is :bagged(loan) and loan.reader == id {
      return :packed(loan.day)
    }
  }

  dealt = copies.map(it => it.dealt)
  if readiness(register, id, book, dealt, today, today) is :not_ready(snag) {
    return :not_ready(snag)
  }

  // What's left to explain is a copy that today's trip deals them, but that isn't promised to them.
  own = copies.first_where(it => it.dealt.reader == id) else return :no_copy
  household = register.records.readers[id].household
  if promises.any(it => register.records.lives_in(it.reader, household)) {
    :not_ready(:in_household)
  } else if own.promise is none {
    :stays_aboard
  } else {
    :no_copy
  }
}
