// The chronicle's pictures of the canon, and the box that finds a character in them.
import text_search
import extra/zoomable { Zoomable }
import widgets/combobox
import widgets/tabs
import ../desk
import ../editing
import ../rules/facts { PersonId }
import ../rules/kin { close_family }
import ./family_tree { CharacterCard, FamilyTree }
import ./focus_bar { Narrowing }
import ./timeline { ZoomableTimeline }

// With more characters than this, the whole tree is too small to read without zooming.
const readable_tree = 40
const most_suggestions = 8

pub table Picture | label: Str {
  tree            | "Family tree"
  family          | "Close family"
  timeline        | "Timeline"
}

pub view Pictures(edit chosen: Picture?) {
  live everyone = desk.canon.eldest_first()
  live shown: Picture = @chosen else if @everyone.size > readable_tree { :family } else { :tree }

  <div class="sheet">
    <div class="tools">
      <tabs.Tabs
        id="pictures"
        aria-label="Pictures"
        items={Picture.all}
        selected={@shown}
        on.select={@chosen = value}
      >
        view label(picture) { {picture.label} }
      </tabs.Tabs>
      <Finder/>
    </div>
    <tabs.Panel id="pictures">
      if @everyone.first() is some(eldest) {
        match @shown {
          :tree => <Tree label="The whole family" people={@everyone}/>
          :family => <CloseFamily person={editing.selected else eldest} everyone={@everyone}/>
          :timeline => <WholeTimeline/>
        }
      } else {
        <p class="empty">
          "Nobody lives here yet. Add a character, and the tree will grow from them."
        </p>
      }
    </tabs.Panel>
  </div>
}

view Finder() {
  var typed = ""

  live matches =
    desk.canon.characters.filter((_, it) => text_search.contains(it.name, @typed)).keys()

  <combobox.Combobox
    aria-label="Find a character"
    placeholder="Find a character"
    mode={:auto_highlight}
    no_options="Nobody has that name."
    text={@typed}
    options={@matches.first_items(most_suggestions)}
    on.input={@typed = value}
    on.pick={
      editing.select(value)
      @typed = ""
    }
  >
    view row(person) { {desk.canon.characters.get(person)?.name else ""} }
  </combobox.Combobox>
}

view CloseFamily(person: PersonId, everyone: List<PersonId>) {
  live family = close_family(desk.evidence.family, person)
  live title = "{desk.canon.name(person)}’s close family"

  <h2 class="whose">{@title}</h2>
  <Tree label={@title} people={everyone.filter(other => @family.has(other))} key={person}/>
}

view Tree(label: Str, people: List<PersonId>) {
  live links =
    desk.evidence.family.links.filter(link => people.has(link.parent) and people.has(link.child))

  <div class="window">
    <Zoomable label={label} fills={true} most={F64(max(4, people.size / 4))}>
      <FamilyTree canon={desk.canon} people={people} links={@links} statuses={desk.statuses}>
        view card(person) {
          <CharacterCard
            canon={desk.canon}
            person={person}
            statuses={desk.statuses}
            is_selected={editing.selected == person}
            on.select={editing.select(person)}
          />
        }
      </FamilyTree>
    </Zoomable>
  </div>
}

view WholeTimeline() {
  var is_narrowed = false

  live statements = desk.evidence.sound.filter((id, _) => not @is_narrowed or desk.scope.has(id))

  <Narrowing is_narrowed={edit @is_narrowed}/>
  <ZoomableTimeline canon={desk.canon} statements={@statements} statuses={desk.statuses}>
    view name(person) {
      <button class="plain" on.click={editing.select(person)}>{desk.canon.name(person)}</button>
    }
  </ZoomableTimeline>
  if not desk.evidence.contradictions.is_empty() {
    <p class="muted"><small>"Dates that are contradicted are left off the timeline."</small></p>
  }
}
