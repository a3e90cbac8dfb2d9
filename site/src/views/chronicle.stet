// The first screen, where the canon is studied.
import extra/zoomable { Zoomable }
import widgets/tabs
import ../desk
import ../rules/facts { PersonId }
import ./family_tree { CharacterCard, FamilyTree }
import ./frame { Frame }
import ./meter { Meter }
import ./timeline { TimelineChart }

table Picture | label: Str {
  tree        | "Family tree"
  timeline    | "Timeline"
}

view Chronicle(edit show: Picture = :tree) at "/" in Frame {
  var selected: PersonId? = none

  <title>"{desk.canon.title} · Keeping the Canon Straight"</title>
  <header>
    <hgroup>
      <h1>{desk.canon.title}</h1>
      <p>
        "{desk.canon.characters.size.with_noun("character", "characters")} and "
        "{desk.canon.facts.size.with_noun("fact", "facts")}"
      </p>
    </hgroup>
  </header>
  <div class="sheet">
    <tabs.Tabs
      id="pictures"
      aria-label="Pictures"
      items={Picture.all}
      selected={@show}
      on.select={@show = value}
    >
      view label(picture) { {picture.label} }
    </tabs.Tabs>
    <tabs.Panel id="pictures">
      match @show {
        :tree => <WholeTree selected={@selected} on.select={@selected = value}/>
        :timeline => <WholeTimeline on.select={@selected = value}/>
      }
    </tabs.Panel>
    <Meter/>
  </div>
}

view WholeTree(selected: PersonId?, on.select: PersonId) {
  <Zoomable label="The whole family">
    <FamilyTree
      canon={desk.canon}
      people={desk.canon.eldest_first()}
      links={desk.evidence.family.links}
      statuses={desk.statuses}
    >
      view card(person) {
        <CharacterCard
          canon={desk.canon}
          person={person}
          statuses={desk.statuses}
          is_selected={selected == person}
          on.select={on.select(person)}
        />
      }
    </FamilyTree>
  </Zoomable>
}

view WholeTimeline(on.select: PersonId) {
  <TimelineChart canon={desk.canon} statements={desk.evidence.sound} statuses={desk.statuses}>
    view name(person) {
      <button class="plain" on.click={on.select(person)}>{desk.canon.name(person)}</button>
    }
  </TimelineChart>
  if not desk.evidence.contradictions.is_empty() {
    <p class="muted"><small>"Dates that are contradicted are left off the timeline."</small></p>
  }
}
