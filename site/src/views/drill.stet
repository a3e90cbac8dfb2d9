// The drill: a question, the probes that follow a miss, and then the verdict.
import icons { Icon }
import widgets/shortcuts
import ../desk
import ../rules/attempt { Attempt }
import ../rules/cards { Card }
import ../rules/round { Round, round_length }
import ../rules/schedule { Reason }
import ../rules/wording { label, prompt }
import ../session
import ./focus_bar { FocusBar }
import ./frame { Frame }
import ./summary { Summary }
import ./verdict { Verdict }

// Each key is the number of a choice, and 0 is for not knowing.
const keys: List<shortcuts.Command<Int>> = [
  shortcuts.Command { id: 0, label: "I don’t know", keys: "0" },
  shortcuts.Command { id: 1, label: "First choice", keys: "1" },
  shortcuts.Command { id: 2, label: "Second choice", keys: "2" },
  shortcuts.Command { id: 3, label: "Third choice", keys: "3" },
  shortcuts.Command { id: 4, label: "Fourth choice", keys: "4" },
]

table tag(reason: Reason) -> (Str, Literal) {
  :weak     => ("Reusing a weak fact", "weak")
  :revised  => ("The canon was revised", "revised")
  :missed   => ("Missed before", "weak")
  :due      => ("Due for review", "due")
  :unseen   => ("New ground", "unseen")
  :practice => ("Extra practice", "held")
}

view Drill() at "/drill" in Frame {
  var listener = shortcuts.Listener()

  task begin {
    restart on session.round is none, desk.is_focus_barren

    session.begin()
  }

  <div
    class="drill"
    on.keydown={
      if event.repeat or event.in_text_field { return }
      if @listener.press(event, keys) is some(number) { choose(number) }
    }
  >
    <title>"Drill · {desk.canon.title}"</title>
    <FocusBar/>
    if session.round is some(round) {
      if round.current is some(attempt) {
        <Tally round={round} attempt={attempt}/>
        <Stage attempt={attempt} key={round.finished.size}/>
      } else if round.finished.is_empty() {
        if desk.focus.is_empty() { <NothingToAsk/> } else { <NothingInFocus/> }
      } else {
        <Summary round={round}/>
      }
    }
  </div>
}

fn choose(number: Int) {
  card = session.round?.current?.waiting() else return
  if number <= card.choices.size { session.reply(card.choices.get(number - 1)) }
}

// A probe may be the first to ask a question whose answer has changed.
fn reason_for(attempt: Attempt) -> Reason {
  card = attempt.waiting() else return attempt.reason
  is_revision = desk.notebook.is_revision(card.problem.finding, desk.evidence.family)
  if is_revision { :revised } else { attempt.reason }
}

view Tally(round: Round, attempt: Attempt) {
  live reason = reason_for(attempt)

  <div class="tally">
    <span class="count">"Question {round.finished.size + 1} of {round_length}"</span>
    <span class="pips" aria-hidden="true">
      for i in 0..round_length {
        was_right = round.marks.get(i) else none
        <i
          class.held={was_right == true}
          class.weak={was_right == false}
          class.now={i == round.finished.size}
        ></i>
      }
    </span>
    <span class="tag {tag(@reason).1}">{tag(@reason).0}</span>
  </div>
}

view Stage(attempt: Attempt) {
  if session.is_stale {
    <div class="sheet empty">
      <h1>"The canon has changed under this question"</h1>
      <p>"It’s been withdrawn, so that you aren’t marked against an old version."</p>
      <button class="primary" autofocus on.click={session.go_on()}>"Next question"</button>
    </div>
  } else if attempt.waiting() is some(card) {
    if not attempt.replies.is_empty() { <Trail attempt={attempt}/> }
    <Asking card={card} key={attempt.replies.size}/>
  } else {
    <Verdict attempt={attempt}/>
  }
}

// No answer is shown until the last probe, since one fact would often give away the next.
view Trail(attempt: Attempt) {
  <div class="trail weak" role="status">
    <Icon name={icons.search}/>
    <div>
      <p class="missed">"Missed: " <i>{prompt(desk.canon, attempt.card.problem.finding.ask)}</i></p>
      <p class="step">
        if attempt.probes.size == 1 {
          "That rests on one fact. Let’s see whether you have it."
        } else {
          "That rests on {attempt.probes.size} facts. Let’s find the one that slipped. "
          <b>"Fact {attempt.replies.size} of {attempt.probes.size}"</b>
        }
      </p>
    </div>
  </div>
}

view Asking(card: Card) {
  live ask = card.problem.finding.ask

  <div class="sheet asking">
    <h1 tabindex="-1" autofocus>{prompt(desk.canon, @ask)}</h1>
    <div class="choices">
      for i, choice in card.choices key i {
        <button
          class="choice"
          aria-keyshortcuts="{i + 1}"
          data-key="{i + 1}"
          on.click={session.reply(choice)}
        >
          {label(desk.canon, @ask, choice)}
        </button>
      }
    </div>
    <footer>
      <button class="ghost" aria-keyshortcuts="0" data-key="0" on.click={session.reply(none)}>
        "I don’t know"
      </button>
      if @ask is :relation(_, _) {
        <small class="muted">"Half relations count the same as full ones."</small>
      }
    </footer>
  </div>
}

view NothingToAsk() {
  <div class="sheet empty">
    <h1>"There’s nothing to ask yet"</h1>
    <p>"Questions come from births, deaths, parents and reigns that nothing contradicts."</p>
    <a class="button primary" href="/">"Go to the chronicle"</a>
  </div>
}

view NothingInFocus() {
  <div class="sheet empty">
    <h1>"There’s nothing to ask in this focus"</h1>
    <p>"It has no fact that isn’t contradicted. Add a pick, or clear the focus."</p>
    <button class="primary" on.click={desk.set_focus(Map())}>"Drill the whole world"</button>
  </div>
}
