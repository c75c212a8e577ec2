// Long runs of all the changes that the page can make, in any order, beside plain notes of who has
// had what, and of their turns and reservations. The claims are about one change at a time, and
// allow most of them to be refused.
import json
import random
import time { Date }
import ../backup { read_register }
import ../helpers { trip_day }
import ../register { Register }
import ../trips
import ../waiting { line }
import ../worlds { after, comes_again, pick, world }
import ./history_model { notebook_of }
import ./queue_model { diary_of }
import ./refusal_checks { expect_a_reason }
import ./steps { Step, Subject, awaited_days, some_subject, take_step }
import ./turn_model { turn_log_of }

// A book that has just been lent is marked as a repeat exactly if its reader had already had it.
fn expect_repeats_marked(before: Register, now: Register) {
  for id, item in now.copies {
    :lent(loan) = item.place else continue
    if before.copies[id].place is :lent(_) { continue }
    marks = trips.calls(now, loan.day)
      .flat_map(call => call.bags)
      .flat_map(bag => bag.portions.filter(portion => portion.reader == loan.reader))
      .flat_map(portion => portion.books.filter(it => it.book == item.book))
      .map(it => it.is_repeat)
    expect marks == [before.records.has_had(loan.reader, item.book)]
  }
}

// A book stays in its bag, unless the step is meant to take it out or the rules no longer allow it.
fn expect_bags_kept(step: Step, subject: Subject, before: Register, now: Register) {
  for id, item in before.copies {
    :bagged(loan) = item.place else continue
    if step is :take_out | :withdraw and id == subject.item { continue }
    if step is :cancel and (loan.reader, item.book) == (subject.reader, subject.book) {
      expect now.copies[id].place is :aboard
      continue
    }

    is_allowed = now.records.may_have(loan.reader, item.book)
      and now.records.bus_visits(loan.reader, loan.day)
      and not now.records.visit_is_over(loan.reader, loan.day)
      and now.records.household_of(loan.reader) is some(household)
      and comes_again(now.records, household, loan.day)
    expect (now.copies.get(id)?.place is some(:bagged(_))) == is_allowed
  }
}

// Only a change to a break, or a visit that's put back, brings a lent book's date forward.
fn expect_due_dates_kept(step: Step, before: Register, now: Register, today: Date) {
  for id, item in before.copies {
    :lent(was) = item.place else continue
    some(:lent(loan)) = now.copies.get(id)?.place else continue
    if loan.due >= was.due { continue }
    expect step is :set_break | :edit_household | :add_visit
    expect loan.due >= today and not now.records.visit_is_over(loan.reader, loan.due)
  }
}

const usual_steps: List<Step> = [:wait, :pack, :pack, :hand_over, :hand_over, :put_in, :take_back]

test "months of work keep every history and turn, and nothing fair is refused" (seed: u32) {
  set_time_limit(2m)
  work_for_months(seed, usual_steps)
}

test "months of reserving, with readers often out, keep every queue" (seed: u32) {
  set_time_limit(2m)
  work_for_months(seed, [
    :wait, :pack, :pack, :reserve, :reserve, :nobody_home, :nobody_home, :reopen,
  ])
}

test "months of breaks cost no turn, no reservation and no place in a queue" (seed: u32) {
  set_time_limit(2m)
  work_for_months(seed, [:wait, :pack, :pack, :reserve, :set_break, :set_break, :hand_over])
}

// Half of the steps are drawn from `usual`, and the rest from every kind.
fn work_for_months(seed: u32, usual: [Step]) {
  var rng = random.new(seed), register = world(seed), today = trip_day()
  var notebook = notebook_of(register), log = turn_log_of(register.records)
  var diary = diary_of(register.records)
  for _ in 0..120 {
    var subject = some_subject(edit rng, register, today) else continue
    step = if rng.below(2) == 0 { pick(edit rng, usual) } else { pick(edit rng, Step.all) }
    if step is :hand_over | :nobody_home | :wait { today = subject.day }
    if step is :wait { today = after(today, 1) }
    if step is :call_off_earlier {
      subject.day =
        awaited_days(register, subject.household).first_where(day => day < today) else continue
    }

    if step is :cancel {
      reserved = register.records.readers[subject.reader].reservations.keys()
      subject.book = rng.choice(reserved) else subject.book
    }

    // As on the page, a change that's refused is thrown away.
    var changed = copy register, same_draws = copy rng
    take_step(edit changed, step, subject, today, edit rng) catch refusal {
      expect_a_reason(refusal, step, subject, register, today, same_draws)
      continue
    }

    notebook.note(step, subject, register, changed)
    expect notebook_of(changed) == notebook
    log.note(step, subject, register, changed)
    for it in line(changed.records, today) {
      expect it.last_turn == log.last_turn(changed.records, it.household)
    }

    diary.note(step, subject, register, changed)
    diary.expect_queues(changed.records)
    expect changed.records.books.all((_, book) => (book.arrived else today) <= today)
    expect_repeats_marked(register, changed)
    expect_bags_kept(step, subject, register, changed)
    expect_due_dates_kept(step, register, changed, today)
    register = changed
  }

  expect read_register(json.encode(register)) == register
}
