// All that the canon says about one character.
import icons { Icon }
import widgets/menus
import ../desk
import ../editing
import ../rules/drafts { CharacterDraft, FactDraft, FactKind, character_draft_of, kind_of }
import ../rules/facts { PersonId }
import ./fact_row { FactRow }

pub view Dossier(person: PersonId) {
  live character = desk.canon.characters[person]
  live facts = desk.canon.facts_about(person).sorted_by(id => {
    statement = desk.canon.facts[id].statement
    (statement.subject() != person, Int(kind_of(statement)))
  })

  fn rename() {
    editing.open(:character(character_draft_of(desk.canon, person)))
  }

  fn add_fact() {
    has_birth = desk.canon.birth_years().has(person)
    kind: FactKind = if has_birth { :death } else { :birth }
    editing.open(:fact(FactDraft { kind, person: @character.name }))
  }

  <aside class="sheet dossier" aria-label="About {@character.name}">
    <header>
      <h2 tabindex="-1" autofocus>{@character.name}</h2>
      <menus.Menu class="ghost icon" aria-label="More for {@character.name}">
        view label() { <Icon name={icons.ellipsis}/> }
        <menus.MenuItem on.click={rename()}>"Rename"</menus.MenuItem>
        <menus.MenuItem on.click={editing.remove_character(person)}>
          "Remove from the canon"
        </menus.MenuItem>
      </menus.Menu>
      <button class="ghost icon" aria-label="Close" on.click={editing.select(none)}>
        <Icon name={icons.x}/>
      </button>
    </header>
    if @facts.is_empty() {
      <p class="muted">"The canon says nothing about {@character.name} yet."</p>
    }
    <ul class="facts" tabindex="-1">
      for id in @facts key id { <FactRow id={id}/> }
    </ul>
    <div class="row">
      <button on.click={add_fact()}><Icon name={icons.plus}/>"Add a fact"</button>
      <button on.click={editing.open(:character(CharacterDraft { first_parent: @character.name }))}>
        <Icon name={icons.baby}/>"Add a child"
      </button>
    </div>
  </aside>
}
