// The first screen, where the canon is studied.
import icons { Icon }
import extra/zoomable { Zoomable }
import widgets/tabs
import ../desk
import ../editing
import ../rules/drafts { CharacterDraft }
import ./dossier { Dossier }
import ./family_tree { CharacterCard, FamilyTree }
import ./frame { Frame }
import ./meter { Meter }
import ./timeline { TimelineChart }
import ./world_menu { WorldMenu }

table Picture | label: Str {
  tree        | "Family tree"
  timeline    | "Timeline"
}

view Chronicle(edit show: Picture = :tree) at "/" in Frame {
  <title>"{desk.canon.title} · Keeping the Canon Straight"</title>
  <header>
    <hgroup>
      <h1>{desk.canon.title}</h1>
      <p>
        "{desk.canon.characters.size.with_noun("character", "characters")} and "
        "{desk.canon.facts.size.with_noun("fact", "facts")}"
      </p>
    </hgroup>
    <div class="row">
      <button on.click={editing.open(:character(CharacterDraft {}))}>
        <Icon name={icons.user_plus}/>"Add a character"
      </button>
      <WorldMenu/>
    </div>
  </header>
  <div class="spread">
    <Pictures show={edit @show}/>
    if editing.selected is some(person) {
      <Dossier person={person} key={person}/>
    } else {
      <Invitation/>
    }
  </div>
}

view Pictures(edit show: Picture) {
  <div class="sheet">
    <tabs.Tabs
      id="pictures"
      aria-label="Pictures"
      items={Picture.all}
      selected={@show}
      on.select={@show = value}
    >
      view label(picture) { {picture.label} }
    </tabs.Tabs>
    <tabs.Panel id="pictures">
      match @show {
        _ if desk.canon.characters.is_empty() => {
          <p class="empty">
            "Nobody lives here yet. Add a character, and the tree will grow from them."
          </p>
        }
        :tree => <WholeTree/>
        :timeline => <WholeTimeline/>
      }
    </tabs.Panel>
  </div>
}

view Invitation() {
  <aside class="sheet invitation" aria-label="Your progress">
    <h2>"How well do you know it?"</h2>
    <p>
      "The drill works out questions from these facts. When you miss one, it finds the fact that you’ve forgotten, and brings it back in other questions."
    </p>
    <a class="button primary" href="/drill"><Icon name={icons.swords}/>"Start the drill"</a>
    <Meter/>
    if not desk.evidence.contradictions.is_empty() {
      count = desk.evidence.contradictions.size
      <div class="note contradicted">
        <a href="/facts">"Settle {count.with_noun("contradiction", "contradictions")}"</a>
        <small>"Facts that disagree are kept out of the drill."</small>
      </div>
    }
    <small class="muted">
      "Each line and dot is one fact. Choose a character to read or revise theirs."
    </small>
  </aside>
}

view WholeTree() {
  <div class="window">
    <Zoomable
      label="The whole family"
      fills={true}
      most={F64(max(4, desk.canon.characters.size / 4))}
    >
      <FamilyTree
        canon={desk.canon}
        people={desk.canon.eldest_first()}
        links={desk.evidence.family.links}
        statuses={desk.statuses}
      >
        view card(person) {
          <CharacterCard
            canon={desk.canon}
            person={person}
            statuses={desk.statuses}
            is_selected={editing.selected == person}
            on.select={editing.select(person)}
          />
        }
      </FamilyTree>
    </Zoomable>
  </div>
}

view WholeTimeline() {
  <TimelineChart canon={desk.canon} statements={desk.evidence.sound} statuses={desk.statuses}>
    view name(person) {
      <button class="plain" on.click={editing.select(person)}>{desk.canon.name(person)}</button>
    }
  </TimelineChart>
  if not desk.evidence.contradictions.is_empty() {
    <p class="muted"><small>"Dates that are contradicted are left off the timeline."</small></p>
  }
}
