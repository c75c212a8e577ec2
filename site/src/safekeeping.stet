// Backups, and the ways to replace the whole register.
import browser
import icons { Icon }
import json
import router
import uploads
import widgets/dialog
import widgets/menus
import ./desk
import ./rules/backup { read_register }
import ./rules/register { Register }
import ./rules/sample { sample }

fn download_backup() {
  if desk.is_unreadable {
    Files.download(File([desk.saved_text()], "reader-book-damaged.json"))
  } else {
    Files.download(File([json.encode(desk.register)], "reader-book-{desk.today}.json"))
  }
}

pub fn agrees_to_replace(question: Str) -> Bool {
  detail = "This takes the place of the register that's in this browser now."
  await dialog.confirm(question, detail: detail, accept: "Replace it", is_destructive: true)
}

action replace_with(register: Register, question: Text) {
  skip if running

  if not await agrees_to_replace(question) { return }
  desk.replace(register)
  router.push("/")
}

fn start_empty() { replace_with(Register(), "Start an empty register?") }

action restore(file: File) {
  queue if running

  text = (await Files.read_text(file)) else ""
  register = read_register(text) else {
    desk.show_refusal(:not_a_backup)
    return
  }

  records = register.records
  contents = "{records.readers.size.with_noun("reader", "readers")} and {records.books.size.with_noun("title", "titles")}"
  replace_with(register, "Restore {contents}?")
}

pub view RegisterMenu() {
  var is_restoring = false

  <menus.Menu class="ghost" aria-label="Backups">
    view label() {
      <Icon name={icons.archive}/><span class="wide-only">"Backups"</span>
    }
    <menus.MenuItem on.click={download_backup()}>"Download a backup"</menus.MenuItem>
    <menus.MenuItem on.click={@is_restoring = true}>"Restore a backup…"</menus.MenuItem>
    <menus.MenuItem on.click={start_empty()}>"Start an empty register…"</menus.MenuItem>
    <menus.MenuItem on.click={replace_with(sample(desk.today), "Load the sample?")}>
      "Load the sample…"
    </menus.MenuItem>
  </menus.Menu>
  if @is_restoring { <RestoreDialog on.close={@is_restoring = false}/> }
}

view RestoreDialog(on.close) {
  fn choose(files: [File]) {
    restore(files.first() else return)
    on.close()
  }

  <dialog.Dialog aria-label="Restore a backup" on.close={on.close()}>
    <div class="stack">
      <h2>"Restore a backup"</h2>
      <uploads.DropZone class="empty" on.files={choose(value)}>
        <p>"Drop a backup here."</p>
        <uploads.FileButton accept=".json" multiple={false} on.files={choose(value)}>
          "Choose a file"
        </uploads.FileButton>
      </uploads.DropZone>
      <div class="row"><button class="end" on.click={on.close()}>"Cancel"</button></div>
    </div>
  </dialog.Dialog>
}

// Says so if what's shown isn't the librarian's own register.
pub view RegisterNotice() {
  if desk.is_unreadable {
    <div class="alert danger">
      <span>
        "The register that's saved in this browser can't be read. Reload, in case a newer version of the page saved it. If that doesn't help, keep a copy of it, and then restore a backup."
      </span>
      <button class="small" on.click={download_backup()}>"Download it"</button>
    </div>
  } else if desk.records.is_sample {
    <p class="sample">
      "This is a made-up sample, so try anything. "
      <button class="link" on.click={start_empty()}>"Start your own register"</button>
    </p>
  }
}
