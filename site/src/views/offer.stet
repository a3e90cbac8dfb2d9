// Shows what another edition of the canon would change, before it's adopted.
import widgets/dialog
import ../desk
import ../rules/adoption { Changes, adopt }
import ../rules/amendments { Amendment, amendments }
import ../rules/canon { Canon, Character }
import ../rules/notebook { Notebook }
import ../rules/wording { sentence }
import ../worlds

pub view Offer(edition: Canon) {
  live rehearsal = rehearse(desk.canon, edition)
  live changes = @rehearsal.changes
  live amended = amendments(desk.canon, @rehearsal.outcome)

  <dialog.AlertDialog aria-label="Adopt this edition?" on.close={worlds.answer_offer(false)}>
    <form on.submit={worlds.answer_offer(true)}>
      <h2>"Adopt this edition of “{edition.title}”?"</h2>
      <p>
        "It revises {@changes.revised.size.with_noun("fact", "facts")}, adds {@changes.added.size} "
        "and strikes {@changes.struck.size}. "
        "You keep your progress on the {@changes.kept} that it leaves alone."
        if not @amended.is_empty() { " It also changes {summary(@amended)}." }
      </p>
      <ul class="changes" tabindex="0" aria-label="Changes">
        for i, (before, after) in @changes.revised key i {
          <li class="revised"><del>{before}</del><ins>{after}</ins></li>
        }
        for i, words in @changes.struck key i { <li class="weak"><del>{words}</del></li> }
        for i, words in @changes.added key i { <li class="held"><ins>{words}</ins></li> }
        for i, amendment in @amended key i {
          (before, after) = in_words(@rehearsal.outcome, amendment)
          <li class="unseen">
            if before is some(words) { <del>{words}</del> }
            if after is some(words) { <ins>{words}</ins> }
            if amendment is :character(some(was), some(now)) and was.name != now.name {
              <small class="muted">"{was.name} is renamed {now.name}."</small>
            }
          </li>
        }
      </ul>
      <footer>
        <button type="button" autofocus on.click={worlds.answer_offer(false)}>"Cancel"</button>
        <button class="primary">"Adopt it"</button>
      </footer>
    </form>
  </dialog.AlertDialog>
}

data Rehearsal { changes: Changes, outcome: Canon }

fn rehearse(canon: Canon, edition: Canon) -> Rehearsal {
  var trial = Notebook(canon)
  changes = adopt(edit trial, edition) catch _ {
    panic("an edition's names and facts are already checked")
  }

  Rehearsal { changes, outcome: trial.canon }
}

// Such as "the world’s name, 1 character and 3 sources".
fn summary(amended: [Amendment]) -> Text {
  characters = amended.count(it => it is :character(_, _))
  sources = amended.count(it => it is :source(_, _, _))
  var parts = List<Text>()
  if amended.any(it => it is :title(_, _)) { parts.push("the world’s name") }
  if characters > 0 { parts.push(characters.with_noun("character", "characters")) }
  if sources > 0 { parts.push(sources.with_noun("source", "sources")) }
  last = parts.pop() else panic("something is amended")
  if parts.is_empty() { last } else { "{parts.join(", ")} and {last}" }
}

fn in_words(outcome: Canon, amendment: Amendment) -> (Text?, Text?) {
  match amendment {
    :title(before, after) => (before, after)
    :character(before, after) => (before.map(introduced), after.map(introduced))
    :source(id, before, after) => {
      words = sentence(outcome, outcome.facts[id].statement)
      (cited(words, before), cited(words, after))
    }
  }
}

fn introduced(character: Character) -> Text { "{character.name} ({character.pronouns.name})" }

fn cited(words: Str, source: Str) -> Text {
  if source.is_empty() { "{words} No source" } else { "{words} Source: {source}" }
}
