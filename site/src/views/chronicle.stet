// The first screen, where the canon is studied.
import extra/zoomable { Zoomable }
import ../desk
import ../rules/facts { PersonId }
import ./family_tree { CharacterCard, FamilyTree }
import ./frame { Frame }
import ./meter { Meter }

view Chronicle() at "/" in Frame {
  var selected: PersonId? = none

  <title>"{desk.canon.title} · Keeping the Canon Straight"</title>
  <header>
    <hgroup>
      <h1>{desk.canon.title}</h1>
      <p>
        "{desk.canon.characters.size.with_noun("character", "characters")} and "
        "{desk.canon.facts.size.with_noun("fact", "facts")}"
      </p>
    </hgroup>
  </header>
  <div class="sheet">
    <Zoomable label="Family tree">
      <FamilyTree
        canon={desk.canon}
        people={desk.canon.eldest_first()}
        links={desk.evidence.family.links}
        statuses={desk.statuses}
      >
        view card(person) {
          <CharacterCard
            canon={desk.canon}
            person={person}
            statuses={desk.statuses}
            is_selected={@selected == person}
            on.select={@selected = person}
          />
        }
      </FamilyTree>
    </Zoomable>
    <Meter/>
  </div>
}
