// A plain log of loans and missed turns, from which each household's last turn follows.
import time { Date }
import ../ids { BookId, HouseholdId, ReaderId }
import ../records { Records }
import ../register { Register }
import ../worlds { is_under_a_year_old }
import ./steps { Step, Subject }

// `loans` has the dated loans that weren't seen to be repeats.
pub data TurnLog {
  loans: List<(ReaderId, BookId, Date)> = [],
  missed: List<(HouseholdId, Date)> = [],
}

pub fn turn_log_of(records: Records) -> TurnLog {
  var log = TurnLog {}
  for id, reader in records.readers {
    for book, days in reader.had {
      repeats = reader.repeats.get(book) else []
      log.loans.extend(days.filter(day => not repeats.has(day)).map(day => (id, book, day)))
    }
  }

  for id, household in records.households {
    log.missed.extend(household.missed_turns.map(day => (id, day)))
  }

  log
}

pub fn TurnLog.note(edit self, step: Step, subject: Subject, before: Register, now: Register) {
  Subject { reader, household, book, day, .. } = subject
  if step is :reopen { @missed.retain(it => it != (household, day)) }
  if step is :mark_unread { @loans.retain(it => (it.0, it.1) != (reader, book)) }
  if step is :past_loan {
    known = before.records.readers[reader].had.get(book) else []
    added = now.records.readers[reader].had[book].filter(it => not known.has(it))
    @loans.extend(added.map(it => (reader, book, it)))
  }

  for id, item in now.copies {
    was = before.copies.get(id) else continue
    loan = item.loan() else was.loan() else continue
    if before.records.has_had(loan.reader, item.book) { continue }
    if item.place is :lent(_) { @loans.push((loan.reader, item.book, loan.day)) }
    if step is :nobody_home
        and item.place is :aboard
        and is_under_a_year_old(now.records, item.book, day) {
      @missed.push((household, day))
    }
  }
}

pub fn TurnLog.last_turn(self, records: Records, household: HouseholdId) -> Date? {
  var days = @missed.filter(it => it.0 == household).map(it => it.1)
  for (reader, book, day) in @loans {
    if not records.lives_in(reader, household) { continue }
    if day < (records.books[book].arrived else continue) { continue }
    is_first = not @loans.any(it => (it.0, it.1) == (reader, book) and it.2 < day)
    if is_first and is_under_a_year_old(records, book, day) { days.push(day) }
  }

  days.max()
}
