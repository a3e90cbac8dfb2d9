// Names the focus, and changes or clears it.
import icons { Icon }
import json
import text_search
import widgets/combobox { MultiSelect, Option }
import ../desk
import ../rules/focus { Focus, Topic, covered_by, topics_in }

const most_suggestions = 40

pub view FocusBar() {
  var typed = ""

  live offered = topics_in(desk.canon)
  live chosen = desk.focus.map((topic, name) => option_for(topic, @offered.get(topic) else name))
  live unpicked = @offered.filter((topic, _) => not desk.focus.has(topic)).map(option_for)
  live matches = @unpicked.filter(option => text_search.contains(option.label, @typed))
  live size = desk.canon.facts.count((id, _) => desk.scope.has(id))

  fn change(options: [Option]) {
    names = copy @offered
    desk.set_focus(
      Map.of(options.map(topic_of), topic => (topic, names.get(topic) else desk.focus[topic]))
    )
  }

  <div class="focus" tabindex="-1">
    <label for="focus"><Icon name={icons.crosshair}/>"Focus"</label>
    <MultiSelect
      id="focus"
      placeholder={
        if @chosen.is_empty() {
          "The whole world. Pick a book, a realm or a line"
        } else {
          "Add a pick"
        }
      }
      no_options="No other book, realm or character has that name."
      chosen={@chosen}
      options={@matches.first_items(most_suggestions)}
      on.search={@typed = value}
      on.change={change(value)}
    >
      view row(option) { <Named option={option} shows_kind={true}/> }
      view chip(option) { <Named option={option}/> }
    </MultiSelect>
    if not @chosen.is_empty() {
      <span class="size">"{@size.with_noun("fact", "facts")} in focus"</span>
      <button class="ghost" on.click={desk.set_focus(Focus())}>"Clear the focus"</button>
    }
  </div>
}

// A switch that narrows a list or a picture to the focus, if there is one.
pub view Narrowing(edit is_narrowed: Bool) {
  if not desk.focus.is_empty() {
    <label class="narrowing">
      <input type="checkbox" role="switch" checked={edit @is_narrowed}/>"Only the focus"
    </label>
  }
}

view Named(option: Option, shows_kind: Bool = false) {
  live topic = topic_of(option)
  live size = covered_by(desk.evidence, @topic).size

  <span class="pick">
    {option.label}
    <small class="muted">
      " · "
      if shows_kind and @topic is :book(_) { "book, " }
      if shows_kind and @topic is :realm(_) { "realm, " }
      if @size == 0 { "empty" } else { {@size.with_noun("fact", "facts")} }
    </small>
  </span>
}

fn option_for(topic: Topic, name: Str) -> Option {
  Option {
    value: json.encode(topic),
    label: if topic is :line(_) { "{name}’s line" } else { name },
  }
}

fn topic_of(option: Option) -> Topic {
  json.try_decode<Topic>(option.value) else panic("each option is made from a topic")
}
