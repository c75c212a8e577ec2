import avatar { Avatar }
import icons { Icon }
import widgets/dialog
import ../desk
import ../parts/cover { LanguageTag }
import ../parts/supply { SupplyBadge }
import ../parts/words
import ../reservations/queue_lists { ReservationList }
import ../rules/edits
import ../rules/ids { ReaderId }
import ./history { History }
import ./reader_form { ReaderForm }

pub view ReaderCard(id: ReaderId) {
  var is_editing = false

  fn remove(name: Text) {
    detail = "The record of which books they've had goes too."
    if not await dialog.confirm(
      "Remove {name}?",
      detail: detail,
      accept: "Remove them",
      is_destructive: true,
    ) {
      return
    }

    desk.try_revise("{name} is removed.", (edit records) => edits.remove_reader(edit records, id))
  }

  reader = desk.records.readers.get(id) else return

  <article class="card stack reader" aria-label={reader.name} tabindex="-1">
    <div class="heading">
      <Avatar name={reader.name}/>
      <hgroup>
        <h2>{reader.name}</h2>
        <p class="appetite">"{reader.appetite.with_noun("book", "books")} a visit"</p>
      </hgroup>
      <button
        class="ghost icon"
        aria-label="Edit {reader.name}"
        data-tip="Edit"
        on.click={@is_editing = true}
      >
        <Icon name={icons.pencil}/>
      </button>
      <button
        class="ghost icon"
        aria-label="Remove {reader.name}"
        data-tip="Remove"
        on.click={await remove(reader.name)}
      >
        <Icon name={icons.trash_2}/>
      </button>
    </div>
    for skill in reader.skills key skill.language {
      <div class="row">
        <p class="skill"><LanguageTag language={skill.language}/> " · {words.levels(skill)}"</p>
        if desk.prospects.first_where(it => it.reader == id and it.skill == skill)
            is some(prospect) {
          <span class="row end">
            <span class="left">"{prospect.left} left"</span>
            if prospect.supply != :enough { <SupplyBadge supply={prospect.supply}/> }
          </span>
        }
      </div>
    }
    <ReservationList id={id} reader={reader}/>
    <History id={id} reader={reader}/>
    if @is_editing {
      <ReaderForm id={id} household={reader.household} on.close={@is_editing = false}/>
    }
  </article>
}
