// The answer to a question, the chain of facts that gives it, and which of them slipped.
import icons { Icon }
import ../desk
import ../rules/attempt { Attempt, Reply }
import ../rules/cards { Card }
import ../rules/facts { FactId }
import ../rules/family { links_in }
import ../rules/problems { Problem }
import ../rules/reasoning { reasoning }
import ../rules/wording { label, prompt, sentence }
import ../session
import ./family_tree { FamilyTree, Plaque }
import ./timeline { TimelineChart }

pub view Verdict(attempt: Attempt) {
  live problem = attempt.card.problem
  live answer = label(desk.canon, @problem.finding.ask, @problem.finding.answer)

  <div class="sheet verdict">
    <h1>{prompt(desk.canon, @problem.finding.ask)}</h1>
    <div class="result {if attempt.is_right() { "held" } else { "weak" }}">
      <Icon name={if attempt.is_right() { icons.circle_check } else { icons.circle_x }}/>
      <div id="result">
        <p>
          if not attempt.is_right() { "The answer is " }
          <span class="answer">{@answer}</span>
        </p>
        <p class="diagnosis">{diagnosis(attempt)}</p>
        <OldAnswer card={attempt.card}/>
      </div>
      <button class="primary" autofocus aria-describedby="result" on.click={session.go_on()}>
        "Next"
        <Icon name={icons.arrow_right}/>
      </button>
    </div>
    <h2>"From the canon"</h2>
    <ol class="chain">
      for id in @problem.question.facts key id {
        <ChainLink id={id} probe={attempt.reply_on(id)} is_bare={attempt.probes.is_empty()}/>
      }
      if reasoning(desk.canon, @problem) is some(words) { <li class="therefore">{words}</li> }
    </ol>
    <Diagram problem={@problem}/>
  </div>
}

fn diagnosis(attempt: Attempt) -> Text {
  if attempt.is_right() { return "That’s right." }
  outcome = match attempt.slips().size {
    0 => "You know every fact here, so the slip was in the reasoning. This question will come back."
    1 => "One weak fact is marked below. It will come back until you’ve had it right twice."
    count =>
      "{count} weak facts are marked below. Each will come back until you’ve had it right twice."
  }

  reply = attempt.replies[0]
  if reply.choice is none { outcome } else { "{what_was_said(reply)} {outcome}" }
}

fn what_was_said(reply: Reply) -> Text {
  choice = reply.choice else return "You didn’t know."
  words = label(desk.canon, reply.card.problem.finding.ask, choice)
  if reply.card.old_answer == choice { return "You picked the old answer, “{words}”." }
  "You said “{words}”."
}

view OldAnswer(card: Card) {
  if card.old_answer is some(answer) {
    words = label(desk.canon, card.problem.finding.ask, answer)
    <p class="old-answer">"Before the revision, the answer was “{words}”."</p>
  }
}

// A bare fact is the question itself, whose old answer has already been given.
view ChainLink(id: FactId, probe: Reply?, is_bare: Bool) {
  live fact = desk.canon.facts[id]

  <li class={desk.statuses[id].name} class.slipped={probe?.is_right() == false}>
    <div>
      <span class="sentence">{sentence(desk.canon, @fact.statement)}</span>
      <small class="muted">{@fact.source}</small>
    </div>
    if probe is some(reply) {
      <span class="mark">
        if reply.is_right() { "You had this." } else { {what_was_said(reply)} }
      </span>
      if not is_bare { <OldAnswer card={reply.card}/> }
    }
  </li>
}

// Draws the chain's facts and no others.
view Diagram(problem: Problem) {
  live links = links_in(desk.canon).filter(link => problem.question.facts.has(link.id))
  live statements = desk.evidence.sound.filter((id, _) => problem.question.facts.has(id))

  match problem.finding.ask {
    :year_of(_) | :reign_of(_, _) | :parent_of(_) => {}
    :relation(a, b) => {
      <FamilyTree
        canon={desk.canon}
        people={Set.of(problem.chain.flat_map(link => link.people())).keys()}
        links={@links}
        statuses={desk.statuses}
      >
        view card(person) {
          <Plaque name={desk.canon.name(person)} is_marked={person == a or person == b}/>
        }
      </FamilyTree>
    }
    else => {
      <TimelineChart
        canon={desk.canon}
        statements={@statements}
        statuses={desk.statuses}
        marked={year_in_question(problem)}
      >
        view name(person) { <span>{desk.canon.name(person)}</span> }
      </TimelineChart>
    }
  }
}

fn year_in_question(problem: Problem) -> Int? {
  match problem.question.kind {
    :ruler => Int(try problem.chain[0].year())
    :alive | :age | :successor => Int(try problem.chain.last()?.year())
    else => none
  }
}
