// Which form is open, which character is being looked at, and the steps that remove things.
import widgets/dialog
import ./desk
import ./rules/drafts { CharacterDraft, FactDraft, draft_of }
import ./rules/facts { FactId, PersonId }
import ./rules/wording { sentence }

pub type Form = fact(FactDraft) | character(CharacterDraft)

pub var form: Form? = none

var chosen: PersonId? = none

pub live selected = if @chosen is some(person) and desk.canon.characters.has(person) {
  @chosen
} else {
  none
}

pub fn select(person: PersonId?) { @chosen = person }

pub fn open(opened: Form) { @form = opened }

pub fn close() { @form = none }

pub fn revise(id: FactId) { open(:fact(draft_of(desk.canon, id))) }

pub action strike(id: FactId) {
  skip if running

  words = sentence(desk.canon, desk.canon.statement(id) else return)
  detail = "“{words}” Your progress on it goes too, and on the questions that rest on it."
  if await dialog.confirm(
    "Strike this fact?",
    detail: detail,
    accept: "Strike it",
    is_destructive: true,
  ) {
    desk.strike(id)
  }
}

pub action remove_character(person: PersonId) {
  skip if running

  question = "Remove {desk.canon.name(person)}?"
  count = desk.canon.facts_about(person).size
  detail = "That strikes {count.with_noun("fact", "facts")} too, and your progress on them."
  if await dialog.confirm(question, detail: detail, accept: "Remove", is_destructive: true) {
    desk.remove_character(person)
  }
}
