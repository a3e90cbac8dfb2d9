// A field that suggests the names that the canon has, and says when a name is new to it.
import text_search
import widgets/combobox
import ../desk
import ../rules/canon { is_same_name }
import ../rules/drafts { is_blank }

const most_suggestions = 8

pub view NameField(
  label: Str,
  edit name: Text,
  known: List<Text>,
  if_new: Str,
  is_first: Bool = false,
) {
  live is_known = known.any(other => is_same_name(other, @name))
  live matches = known.filter(other => other != @name and text_search.contains(other, @name))

  <label>
    {label}
    <combobox.Combobox
      aria-label={label}
      autofocus={is_first}
      text={@name}
      options={@matches.first_items(most_suggestions)}
      on.input={@name = value}
      on.pick={@name = value}
    >
      view row(option) { {option} }
    </combobox.Combobox>
    if not @is_known and not is_blank(@name) { <small>{if_new}</small> }
  </label>
}

pub view PersonField(label: Str, edit name: Text, is_first: Bool = false) {
  <NameField
    label={label}
    name={edit @name}
    known={desk.canon.characters.map((_, character) => character.name).sorted()}
    if_new="This adds a new character."
    is_first={is_first}
  />
}
