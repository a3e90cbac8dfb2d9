// The form that adds or revises a fact. It says what saving will do, before it's done.
import widgets/dialog
import widgets/toasts
import ../desk
import ../editing
import ../rules/drafts { FactDraft, FactKind }
import ../rules/wording { advice, complaint, sentence }
import ./name_field { NameField, PersonField }

table subject_label(kind: FactKind) -> Str {
  :birth or :death => "Character"
  :parent          => "Child"
  :reign           => "Ruler"
}

pub view FactForm(start: FactDraft) {
  var draft = start
  var problem: Text? = none

  live title = if start.id is none { "Add a fact" } else { "Revise a fact" }

  fn save() {
    id = desk.save_fact(start, @draft) catch refusal {
      @problem = advice(refusal)
      return
    }

    editing.close()
    toasts.show(sentence(desk.canon, desk.canon.facts[id].statement), kind: :success)
  }

  <dialog.AlertDialog aria-label={@title} on.close={editing.close()}>
    <form on.submit={save()} on.input={@problem = none}>
      <h2>{@title}</h2>
      if start.id is none {
        <div class="segmented" role="group" aria-label="Kind of fact">
          for kind in FactKind.all {
            <button type="button" aria-pressed={@draft.kind == kind} on.click={@draft.kind = kind}>
              {kind.label}
            </button>
          }
        </div>
      }
      <Fields draft={edit @draft}/>
      <label>
        "Source" <input placeholder="A book and chapter, if you like" value={edit @draft.source}/>
      </label>
      <Consequences draft={@draft}/>
      if @problem is some(message) { <p class="alert danger" role="alert">{message}</p> }
      <footer>
        <button type="button" on.click={editing.close()}>"Cancel"</button>
        <button class="primary">"Save"</button>
      </footer>
    </form>
  </dialog.AlertDialog>
}

view Fields(edit draft: FactDraft) {
  var is_named = not @draft.person.is_empty()

  live realms = Set.of(desk.canon.reigns().map(reign => reign.realm)).keys()

  <div class="pair">
    <PersonField
      label={subject_label(@draft.kind)}
      name={edit @draft.person}
      is_first={not @is_named}
    />
    match @draft.kind {
      :birth | :death => <label>
        "Year" <input autofocus={@is_named} autocomplete="off" value={edit @draft.year}/>
      </label>
      :parent => <PersonField label="Their parent" name={edit @draft.parent} is_first={@is_named}/>
      :reign => {
        <NameField
          label="Realm"
          name={edit @draft.realm}
          known={@realms}
          if_new="This is a new realm."
          is_first={@is_named}
        />
        <label>"From" <input autocomplete="off" value={edit @draft.year}/></label>
        <label>
          "Until" <input autocomplete="off" placeholder="Still ruling" value={edit @draft.until}/>
        </label>
      }
    }
  </div>
}

view Consequences(draft: FactDraft) {
  live preview = draft.preview(desk.canon)

  if @preview is some((canon, id, contradictions)) {
    if contradictions.first() is some(contradiction) {
      <div class="note contradicted" role="status">
        <b>"{complaint(contradiction.flaw)}."</b>
        if contradiction.flaw == :unchecked {
          <span>
            "You can save it, but no question will use this date until it can be checked."
          </span>
        } else {
          for other in contradiction.facts if other != id key other {
            <q>{sentence(canon, canon.facts[other].statement)}</q>
          }
          <span>"You can save it, but no question will use these facts until they agree."</span>
        }
      </div>
    }
    if draft.id is not none and canon.statement(id) != desk.canon.statement(id) {
      count = desk.notebook.practised_on(id)
      <p class="note revised" role="status">
        "This fact will come up for review"
        if count > 0 {
          ", and {count.with_noun("question", "questions")} that you’ve answered from it will be reset"
        }
        ". The rest of your progress stays."
      </p>
    }
  }
}
