// The first screen, where the canon is studied.
import icons { Icon }
import ../desk
import ../editing
import ../rules/drafts { CharacterDraft }
import ./dossier { Dossier }
import ./focus_bar { FocusBar }
import ./frame { Frame }
import ./meter { Meter }
import ./pictures { Picture, Pictures }
import ./world_menu { WorldMenu }

view Chronicle(edit show: Picture? = none) at "/" in Frame {
  <title>"{desk.canon.title} · Keeping the Canon Straight"</title>
  <header>
    <hgroup>
      <h1>{desk.canon.title}</h1>
      <p>
        "{desk.canon.characters.size.with_noun("character", "characters")} and "
        "{desk.canon.facts.size.with_noun("fact", "facts")}"
      </p>
    </hgroup>
    <div class="row">
      <button on.click={editing.open(:character(CharacterDraft {}))}>
        <Icon name={icons.user_plus}/>"Add a character"
      </button>
      <WorldMenu/>
    </div>
  </header>
  <FocusBar/>

  // Here it stays in sight while a character is open.
  if not desk.focus.is_empty() { <Meter/> }
  <div class="spread">
    <Pictures chosen={edit @show}/>
    if editing.selected is some(person) {
      <Dossier person={person} key={person}/>
    } else {
      <Invitation/>
    }
  </div>
}

view Invitation() {
  <aside class="sheet invitation" aria-label="Your progress">
    <h2>"How well do you know it?"</h2>
    <p>
      "The drill works out questions from these facts. When you miss one, it finds the fact that you’ve forgotten, and brings it back in other questions."
    </p>
    <a class="button primary" href="/drill"><Icon name={icons.swords}/>"Start the drill"</a>
    if desk.focus.is_empty() { <Meter/> }
    if not desk.evidence.contradictions.is_empty() {
      count = desk.evidence.contradictions.size
      <div class="note contradicted">
        <a href="/facts">"Settle {count.with_noun("contradiction", "contradictions")}"</a>
        <small>"Facts that disagree are kept out of the drill."</small>
      </div>
    }
    <small class="muted">
      "Each line and dot is one fact. Choose a character to read or revise theirs."
    </small>
  </aside>
}
