// The form that adds a character, with their first facts, or renames one.
import widgets/dialog
import ../desk
import ../editing
import ../rules/canon { Pronouns }
import ../rules/drafts { CharacterDraft }
import ../rules/wording { advice }
import ./name_field { PersonField }

pub view CharacterForm(start: CharacterDraft) {
  var draft = start
  var problem: Text? = none

  live title = if start.id is none { "Add a character" } else { "Rename {start.name}" }

  fn save() {
    person = desk.save_character(start, @draft) catch refusal {
      @problem = advice(refusal)
      return
    }

    editing.close()
    editing.select(person)
  }

  <dialog.AlertDialog aria-label={@title} on.close={editing.close()}>
    <form on.submit={save()} on.input={@problem = none}>
      <h2>{@title}</h2>
      <div class="pair">
        <label>"Name" <input autofocus autocomplete="off" value={edit @draft.name}/></label>
        <label>
          "Pronoun"
          <select value={edit @draft.pronouns}>
            for choice in Pronouns.all { <option value={choice.name}>{choice.name}</option> }
          </select>
        </label>
        if start.id is none {
          <label>"Born in" <input autocomplete="off" value={edit @draft.born}/></label>
          <label>"Died in" <input autocomplete="off" value={edit @draft.died}/></label>
          <PersonField label="One parent" name={edit @draft.first_parent}/>
          <PersonField label="Other parent" name={edit @draft.second_parent}/>
        }
      </div>
      if start.id is none {
        <label>
          "Source" <input placeholder="A book and chapter, if you like" value={edit @draft.source}/>
        </label>
      }
      <small class="muted">
        if start.id is none {
          "Leave blank whatever the canon doesn’t say."
        } else {
          "A new name or pronoun resets none of your progress."
        }
      </small>
      if @problem is some(message) { <p class="alert danger" role="alert">{message}</p> }
      <footer>
        <button type="button" on.click={editing.close()}>"Cancel"</button>
        <button class="primary">"Save"</button>
      </footer>
    </form>
  </dialog.AlertDialog>
}
