// The end of a round.
import ../desk
import ../rules/round { Round }
import ../rules/wording { sentence }
import ../session
import ./meter { Meter }

pub view Summary(round: Round) {
  live forgotten = round.forgotten_in(desk.notebook)

  <div class="sheet summary">
    <h1>
      "{round.marks.count(it => it == true)} of {round.marks.count(it => it is not none)} right"
    </h1>
    if @forgotten.is_empty() {
      <p>"No weak fact turned up in this round."</p>
    } else {
      <p>"Your misses came down to {@forgotten.size.with_noun("fact", "facts")}:"</p>
      <ul class="list">
        for id in @forgotten key id {
          status = desk.statuses[id]
          <li>
            <div class="sentence">{sentence(desk.canon, desk.canon.facts[id].statement)}</div>
            <span class="tag {status.name}">
              if status == :held { "Mended" } else { {status.label} }
            </span>
          </li>
        }
      </ul>
    }
    <Meter/>
    <div class="row">
      <button class="primary" autofocus on.click={session.begin()}>"Another round"</button>
      <a class="button" href="/">"Study the chronicle"</a>
    </div>
  </div>
}
