import icons { Icon }
import ../desk
import ../parts/forms { ignore_double_tap }
import ../parts/words
import ../rules/copies { Loan }
import ../rules/ids { BookId, CopyId }
import ../rules/visits

pub view CopiesCard(id: BookId) {
  live copies = desk.register.copies_of(id)

  fn add_copy() {
    desk.try_change("", (edit it) => it.add_copy(id))
    await ignore_double_tap()
  }

  <div class="card stack copies" tabindex="-1">
    <div class="row">
      <h2>{@copies.size.with_noun("copy", "copies")}</h2>
      <button class="end" on.click={await add_copy()}>
        <Icon name={icons.plus}/>"Add a copy"
      </button>
    </div>
    if @copies.is_empty() {
      <p class="muted">"It can't be lent, but it can still be recorded as a past loan."</p>
    }
    <ul class="list">
      for i, item in @copies key item { <CopyRow id={item} number={i + 1}/> }
    </ul>
  </div>
}

view CopyRow(id: CopyId, number: Int) {
  item = desk.register.copies.get(id) else return

  <li>
    <div class="place">
      match item.place {
        :aboard => <span class="status success">"On the shelf"</span>
        :bagged(loan) => <span class="status primary">
          "Packed for {borrower(loan)} on {words.day(loan.day, desk.today)}"
        </span>
        :lent(loan) => <span class="status warning">
          "With {borrower(loan)}, due {words.day(loan.due, desk.today)}"
        </span>
      }
    </div>
    if item.place is :lent(_) {
      <button
        class="small"
        aria-label="Copy {number} is aboard"
        on.click={desk.try_change("", (edit it) => visits.take_back(edit it, id))}
      >
        <Icon name={icons.check}/>"Aboard"
      </button>
    }
    <button
      class="ghost small"
      aria-label="Withdraw copy {number}"
      data-tip="For a copy that's lost or worn out"
      on.click={desk.try_change("The copy is withdrawn.", (edit it) => it.withdraw(id))}
    >
      "Withdraw"
    </button>
  </li>
}

fn borrower(loan: Loan) -> Text {
  desk.records.full_name(desk.records.readers.get(loan.reader) else return "")
}
