// A fact in a list, with its source, its status and the buttons that change it.
import icons { Icon }
import ../desk
import ../editing
import ../rules/facts { FactId }
import ../rules/wording { sentence }

pub view FactRow(id: FactId) {
  live fact = desk.canon.facts[id]
  live words = sentence(desk.canon, @fact.statement)

  <li class="fact {desk.statuses[id].name}">
    <div>
      <span class="sentence">{@words}</span>
      <small>
        <span class="standing">{desk.statuses[id].label}</span>
        if not @fact.source.is_empty() { " · {@fact.source}" }
      </small>
    </div>
    <FactButtons id={id} words={@words}/>
  </li>
}

pub view FactButtons(id: FactId, words: Str) {
  <span class="buttons">
    <button
      class="ghost icon small"
      aria-label="Revise: {words}"
      data-tip="Revise"
      on.click={editing.revise(id)}
    >
      <Icon name={icons.pencil}/>
    </button>
    <button
      class="ghost icon small"
      aria-label="Strike: {words}"
      data-tip="Strike"
      on.click={editing.strike(id)}
    >
      <Icon name={icons.trash_2}/>
    </button>
  </span>
}
