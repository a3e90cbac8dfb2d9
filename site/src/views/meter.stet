// A bar of how many facts have each status, which is also the key to the page's colors. Under a
// focus it counts the focus's facts, and says what waits outside.
import ../desk
import ../rules/schedule { changed_outside }
import ../rules/status { Status }

pub view Meter() {
  live inside = desk.statuses.filter((id, _) => desk.scope.has(id))
  live counts = Status.all.map(status => (status, @inside.count((_, it) => it == status)))

  <div class="meter">
    if not desk.focus.is_empty() { <b class="caption">"In the focus"</b> }
    <div class="bar" aria-hidden="true">
      for (status, count) in @counts key status {
        if count > 0 {
          <span class={status.name} style.flex-grow={count}></span>
        }
      }
    </div>
    <ul class="key" aria-label="Facts by status">
      for (status, count) in @counts key status {
        <li class={status.name} class.none={count == 0}>"{status.label} " <b>"{count}"</b></li>
      }
    </ul>
    if not desk.focus.is_empty() { <Waiting/> }
  </div>
}

view Waiting() {
  live outside = desk.statuses.filter((id, _) => not desk.scope.has(id)).values()
  live counts: List<(Text, Int)> = [
    ("weak fact", @outside.count(it => it == :weak)),
    ("revised fact", @outside.count(it => it == :revised)),
    ("due fact", @outside.count(it => it == :due)),
    ("changed answer", changed_outside(desk.evidence, desk.notebook, desk.scope).size),
  ]

  <ul class="waiting" aria-label="Outside the focus">
    for (noun, count) in @counts if count > 0 key noun {
      <li>"{count.with_noun("{noun} waits", "{noun}s wait")} outside."</li>
    }
    if @counts.all(((_, count)) => count == 0) {
      <li class="muted">"No weak, revised or due fact waits outside, and no changed answer."</li>
    }
  </ul>
}
