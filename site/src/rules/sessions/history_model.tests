// A plain notebook of who has had which book, and who has asked for one again.
import ../ids { BookId, ReaderId }
import ../register { Register }
import ./steps { Step, Subject }

pub data Notebook { had: Set<(ReaderId, BookId)> = Set(), asked: Set<(ReaderId, BookId)> = Set() }

pub fn notebook_of(register: Register) -> Notebook {
  var notebook = Notebook {}
  for id, reader in register.records.readers {
    for book, _ in reader.had { notebook.had.add((id, book)) }
    for book in reader.asked_again { notebook.asked.add((id, book)) }
  }

  notebook
}

// A book only goes in the notebook when it's seen to leave the bus, or the librarian says so.
pub fn Notebook.note(edit self, step: Step, subject: Subject, before: Register, now: Register) {
  entry = (subject.reader, subject.book)
  if step is :past_loan { @had.add(entry) }
  if step is :mark_unread { _ = @had.swap_remove(entry) }
  if step is :ask_again { @asked.add(entry) }
  if step is :mark_unread | :drop_request { _ = @asked.swap_remove(entry) }

  for id, item in now.copies {
    :lent(loan) = item.place else continue
    if before.copies[id].place is :lent(_) { continue }
    lent = (loan.reader, item.book)
    expect not @had.has(lent) or @asked.has(lent)
    @had.add(lent)
    _ = @asked.swap_remove(lent)
  }

  @had.retain(((reader, _)) => now.records.readers.has(reader))
  @asked.retain(((reader, _)) => now.records.readers.has(reader))
}
