// The page's state: the register, today's date, and the one way in which the register is changed.
import locale
import storage
import time { Date }
import extra/undo
import widgets/toasts
import ./rules/backup { read_register }
import ./rules/ids { HouseholdId }
import ./rules/kept
import ./rules/outlook { outlook }
import ./rules/records { Records }
import ./rules/refusals { Refusal }
import ./rules/register { Register }
import ./rules/sample { sample }
import ./rules/turns
import ./rules/upsets { Cause, Ending, Upsets, endings, upsets }

const storage_key = "register"

pub var today = local_today()

var history = undo.History<Register>.new(max_steps: 30)

// Undo is forgotten when another tab saves, since it would erase that tab's work.
live saved = storage.slot(
  storage_key,
  Register(),
  from_text: read_register,
  area: :unsent,
  on.outside_change: @history.clear(),
)

// Someone who has saved nothing sees the sample, but it never hides a register that's damaged.
pub live register = @saved.found else if @saved.is_unreadable { Register() } else { sample(@today) }
pub live records = @register.records
pub live prospects = outlook(@register, @today)
pub live turns_today = turns.turns(@register, @today, @today)
pub live kept_today = kept.on_trip(@register, @today, @today)
pub live is_unreadable = @saved.is_unreadable
pub live can_undo = @history.can_undo()
pub live can_redo = @history.can_redo()

pub fn saved_text() -> Text { Storage.get(:unsent, storage_key) else "" }

fn local_today() -> Date { locale.local_date(Clock.now()) else time.date(Clock.now()) }

// The page may stay open on the bus for days.
task follow_the_date {
  loop {
    await sleep(1m)
    @today = local_today()
  }
}

// Takes in whatever another tab has saved, and returns whether that could be read.
pub fn catch_up() -> Bool {
  @saved.read_again()
  not @saved.is_unreadable
}

// The claims in app.stet say when this may be called.
pub fn save(register: Register) { @saved.set(register) }

// Makes a change as one step and saves it, or else fails and changes nothing.
pub fn change(done: Str, make_change: fn(edit Register) fails Refusal) {
  if not catch_up() { fail Refusal.unreadable }
  before = copy @register
  var after = copy before
  make_change(edit after)
  save(after)
  for ending in endings(before.records, after.records) { report_ending(ending, after.records) }
  @history.record(before)
  if not done.is_empty() { toasts.show(done, kind: :success) }
}

// Undo couldn't bring back a register that can't be read, so it starts afresh once that's replaced.
pub fn replace(register: Register) {
  if catch_up() { @history.record(copy @register) } else { @history.clear() }
  save(register)
}

// Makes a change, and says what that did to the bags and the loans.
pub fn change_and_report(done: Str, make_change: fn(edit Register) fails Refusal) {
  change(done, (edit it) => {
    before = copy it
    make_change(edit it)
    report(upsets(before, it), it)
  })
}

pub fn revise(done: Str, make_change: fn(edit Records) fails Refusal) {
  change_and_report(done, (edit it) => it.revise(@today, make_change))
}

fn report(found: Upsets, after: Register) {
  Records { readers, books, households, .. } = after.records
  var titles_by_bag = Map<HouseholdId?, List<Text>>()
  for id in found.repacked {
    item = after.copies[id]
    bag = item.loan().map(loan => readers[loan.reader].household)
    titles_by_bag.get_or_insert(bag, []).push(books[item.book].title)
  }

  // The real bags have to be repacked to match, so these stay until they're dismissed.
  for bag, titles in titles_by_bag {
    text = match bag {
      some(id) => "Move {titles.join(", ")} to the bag for {households[id].name}."
      none => "Put back on the shelf: {titles.join(", ")}."
    }

    toasts.show(text, kind: :warning, duration: 0s)
  }

  if found.due_dates_moved > 0 {
    dates = found.due_dates_moved.with_noun("due date", "due dates")
    toasts.show("Moved {dates} to a day when the bus comes.", kind: :warning, duration: 15s)
  }
}

table reason(cause: Cause) -> Str {
  :missed_twice   => "has ended, since nobody was home for it a second time"
  :other_language => "has ended, since it's no longer in a language that they read"
  :no_room        => "isn't brought back, since they now have five others"
}

// Nothing else shows that it has gone, so this stays until it's dismissed.
fn report_ending(ending: Ending, after: Records) {
  (name, title) = (after.full_name(after.readers[ending.reader]), after.books[ending.book].title)
  text = "{name}'s reservation of {title} {reason(ending.cause)}."
  toasts.show(text, kind: :warning, duration: 0s)
}

pub fn show_refusal(refusal: Refusal) {
  toasts.show(refusal.message(), kind: :error, duration: if refusal.is_long() { 20s } else { 5s })
}

// These three are for a button, which has no form to show a refusal in.
pub fn try_change(done: Str, make_change: fn(edit Register) fails Refusal) {
  change(done, make_change) catch refusal { show_refusal(refusal) }
}

pub fn try_change_and_report(done: Str, make_change: fn(edit Register) fails Refusal) {
  change_and_report(done, make_change) catch refusal { show_refusal(refusal) }
}

pub fn try_revise(done: Str, make_change: fn(edit Records) fails Refusal) {
  revise(done, make_change) catch refusal { show_refusal(refusal) }
}

pub fn step_back() {
  if not catch_up() { return }
  var shown = copy @register
  if @history.undo(edit shown) { save(shown) }
}

pub fn step_forward() {
  if not catch_up() { return }
  var shown = copy @register
  if @history.redo(edit shown) { save(shown) }
}
