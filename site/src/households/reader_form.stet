import icons { Icon }
import ../desk
import ../parts/forms { FormDialog, check_unchanged }
import ../rules/edits
import ../rules/ids { HouseholdId, ReaderId }
import ../rules/languages { Language, Level, Skill }
import ../rules/readers { Reader }

// A language has to be chosen, since a default would be taken for "Sámi" and left as it is.
data Row { language: Language? = none, easiest: Level = :easy, hardest: Level = :chapter }

fn Row.skill(self) -> Skill? {
  language = try @language
  if Int(@easiest) <= Int(@hardest) {
    Skill { language, easiest: @easiest, hardest: @hardest }
  } else {
    Skill { language, easiest: @hardest, hardest: @easiest }
  }
}

// This leaves out their history and reservations, which may change while the form is open.
fn starting_values(id: ReaderId?, household: HouseholdId) -> Reader {
  if id is some(known) and desk.records.readers.get(known) is some(reader) {
    Reader { name, skills, appetite, .. } = reader
    return Reader { name, household: reader.household, skills, appetite }
  }

  Reader { name: "", household, skills: [] }
}

fn starting_rows(skills: [Skill]) -> List<Row> {
  if skills.is_empty() { return [Row {}] }
  skills.map(it => Row { language: it.language, easiest: it.easiest, hardest: it.hardest })
}

pub view ReaderForm(id: ReaderId?, household: HouseholdId, on.close) {
  var opened = starting_values(id, household)
  var reader = @opened
  var rows = starting_rows(@reader.skills)
  var problem = ""

  fn save() {
    entered = Reader { ..@reader, skills: @rows.filter_map(row => row.skill()) }
    desk.revise("{entered.name.trim()} is saved.", (edit records) => {
      check_unchanged(@opened, starting_values(id, household))
      _ = edits.save_reader(edit records, id, entered)
    }) catch refusal {
      @problem = refusal.message()
      return
    }

    on.close()
  }

  <FormDialog
    title={if id is none { "Add a reader" } else { "Edit the reader" }}
    problem={@problem}
    on.save={save()}
    on.close={on.close()}
  >
    <div class="pair">
      <label>"Name" <input value={edit @reader.name} autofocus/></label>
      <label>
        "Books a visit"
        <input type="number" min="1" max="10" required value={edit @reader.appetite}/>
      </label>
    </div>
    for i, _ in @rows key i {
      <SkillFields
        row={edit @rows[i]}
        number={i + 1}
        can_remove={@rows.size > 1}
        on.remove={_ = @rows.remove(i)}
      />
    }
    <button type="button" class="ghost" on.click={@rows.push(Row {})}>
      <Icon name={icons.plus}/>"Add a language"
    </button>
    if id is not none {
      <label>
        "Household"
        <select value={Int(@reader.household)} on.change={@reader.household = HouseholdId(value)}>
          for other, choice in desk.records.households {
            <option value="{Int(other)}">{choice.name}</option>
          }
        </select>
      </label>
    }
  </FormDialog>
}

view SkillFields(edit row: Row, number: Int, can_remove: Bool, on.remove) {
  <div class="skill">
    <div class="language">
      <select aria-label="Language {number}" value={edit @row.language}>
        <option value="">"Choose a language"</option>
        for language in Language.all {
          <option value={language.name}>"{language.label} ({language.own_name})"</option>
        }
      </select>
      if can_remove {
        <button
          type="button"
          class="ghost icon"
          aria-label="Remove language {number}"
          on.click={on.remove()}
        >
          <Icon name={icons.x}/>
        </button>
      }
    </div>
    <div class="levels">
      <LevelField label="Easiest level in language {number}" level={edit @row.easiest}/>
      "to"
      <LevelField label="Hardest level in language {number}" level={edit @row.hardest}/>
    </div>
  </div>
}

view LevelField(label: Str, edit level: Level) {
  <select aria-label={label} value={edit @level}>
    for choice in Level.all { <option value={choice.name}>{choice.label}</option> }
  </select>
}
