// The pieces that several forms and buttons share.
import locale
import widgets/dialog
import ../rules/refusals { Refusal }
import ../rules/stops { Month }

// A form in a dialog. A click outside doesn't close it, since that would lose what's been typed.
pub view FormDialog(title: Str, problem: Str, children: view(), on.save, on.close) {
  <dialog.AlertDialog aria-label={title} role="dialog" on.close={on.close()}>
    <form on.submit={on.save()}>
      <h2>{title}</h2>
      children()
      if not problem.is_empty() { <p class="alert danger" role="alert">{problem}</p> }
      <footer>
        <button type="button" on.click={on.close()}>"Cancel"</button>
        <button class="primary">"Save"</button>
      </footer>
    </form>
  </dialog.AlertDialog>
}

// A form saves all of its fields, so it would undo any change to them since it was opened.
pub fn check_unchanged<T: Equal>(opened: T, now: T) {
  if opened != now { fail Refusal.out_of_date }
}

pub view MonthField(label: Str, edit month: Month) {
  <label>
    {label}
    <select value={edit @month}>
      for number in 1..=12 {
        <option value="{number}">{locale.month_name(number)}</option>
      }
    </select>
  </label>
}

// A button takes no presses while its handler waits. Stet already drops a second tap if the first
// put another control in its place, so this is for a button that stays.
pub fn ignore_double_tap() { await sleep(500ms) }
