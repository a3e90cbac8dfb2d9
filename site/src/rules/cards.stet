// A card is a problem with answers to choose from. No choice that's marked wrong could be defended
// from the canon, as a child's other parent could.
import random { Rng }
import ./canon { Canon }
import ./decoys { decoys, decoys_with }
import ./evidence { Evidence }
import ./facts { Statement }
import ./kin { routes_from }
import ./notebook { Notebook }
import ./problems { Problem, problem_for, rests_on }
import ./questions { Answer, Ask, Finding }
import ./shown { joint_answers }

const max_choices = 4

pub type Card {
  pub readonly problem: Problem,
  pub readonly choices: List<Answer>,
  // What the answer was before a revision. It's among the choices unless it could be defended.
  pub readonly old_answer: Answer?,
}
  claim @choices.count(choice => choice == @problem.finding.answer) == 1
  claim @choices.size <= max_choices

// The card doesn't offer, as a wrong answer, a parent or a reign that the canon gives.
pub spec fn is_fair(card: Card, canon: Canon) -> Bool {
  every _, fact in canon.facts {
    every choice in card.choices {
      choice == card.problem.finding.answer
        or not states(fact.statement, card.problem.finding.ask, choice)
    }
  }
}

spec fn states(statement: Statement, ask: Ask, answer: Answer) -> Bool {
  match statement {
    :parent(parent, child) => ask == :parent_of(child) and answer == :person(parent)
    :reigned(reign) => ask == :reign_of(reign.ruler, reign.realm)
      and answer == :span(reign.from, reign.until.map(year => Int(year)))
    else => false
  }
}

// Whatever the card calls the old answer was shown for its question, and isn't the answer now.
pub spec fn is_honest(card: Card, notebook: Notebook) -> Bool {
  now = card.problem.finding.as_learned()
  card.old_answer is not some(answer)
    or (notebook.has_shown(now.ask, answer) and answer != now.answer)
}

// If the answer replaces any that can be named, the card has one. It offers one unless they could
// all be defended.
pub spec fn tempts(card: Card, evidence: Evidence, notebook: Notebook) -> Bool {
  replaced = notebook.old_answers(card.problem.finding, evidence.family)
  (card.old_answer is not some(told) or replaced.has(told)) and every answer in replaced {
    if answer is not :person(person) or evidence.canon.can_name(person) {
      card.old_answer is some(told)
        and (card.choices.has(told)
          or defensible_answers(evidence, card.problem.finding).has(answer))
    }
  }
}

pub fn deal(evidence: Evidence, notebook: Notebook, problem: Problem, edit rng: Rng) -> Card {
  claim result.problem == problem and is_fair(result, evidence.canon)
  claim is_honest(result, notebook) and tempts(result, evidence, notebook)

  truth = problem.finding.answer
  defensible = defensible_answers(evidence, problem.finding)
  replaced = notebook.old_answers(problem.finding, evidence.family).filter(answer => {
    answer is not :person(person) or evidence.canon.can_name(person)
  })

  lure = replaced.last_where(it => not defensible.has(it))
  tempting = match lure {
    some(answer) => decoys_with(answer, evidence.canon, problem.finding, edit rng)
    none => decoys(evidence.canon, problem.finding, edit rng)
  }

  wrong = tempting.filter(decoy => decoy != truth and not defensible.has(decoy))

  var choices = wrong.first_items(max_choices - 1) + [truth]
  choices.sort_by(choice => place(evidence.canon, choice))
  prove lure is not some(answer) or choices.has(answer)
  Card { problem, choices, old_answer: lure else replaced.last() }
}

// Choices are in their natural order, which says nothing about which is right.
fn place(canon: Canon, answer: Answer) -> (Int, Int, Text) {
  match answer {
    :year(number) | :age(number) => (number, 0, "")
    :span(from, until) => (from, until else 0, "")
    :person(person) => (0, 0, canon.name(person))
    :kin(kinship) => (kinship.up - kinship.down, kinship.up, "")
    :life(life) => (0, Int(life), "")
    :same_year | :unrecorded => (1, 0, "")
  }
}

// The answers that mustn't be marked wrong. Those are the ones that the canon gives side by side,
// and a few more for a kinship or an age.
fn defensible_answers(evidence: Evidence, finding: Finding) -> List<Answer> {
  claim every _, fact in evidence.canon.facts {
    every answer: Answer {
      if states(fact.statement, finding.ask, answer) { result.has(answer) }
    }
  }

  match (finding.ask, finding.answer) {
    // A kinship that holds beside a closer one is no joint answer, but it's still true.
    (:relation(a, b), _) => {
      routes = routes_from(evidence.family, a).filter(route => route.end() == b)
      routes.map(route => Answer.kin(route.kinship().as_named()))
    }
    // Years alone leave an age uncertain by one.
    (:age_at_death(_) | :age_at_crowning(_, _), :age(age)) => [:age(age - 1), :age(age + 1)]
    else => joint_answers(evidence.canon, evidence.family, finding.ask)
  }
}

pub fn Card.is_right(self, choice: Answer?) -> Bool { choice == @problem.finding.answer }

// Whether the card could still be dealt, now that the canon may have changed.
pub fn Card.still_stands(self, evidence: Evidence) -> Bool {
  claim if result {
    rests_on(@problem, evidence) and is_fair(self, evidence.canon)
  }

  defensible = defensible_answers(evidence, @problem.finding)

  // Reach only decides what's worth asking. A changed answer is dealt at any distance, and mustn't
  // be withdrawn for that.
  problem_for(evidence, @problem.question, :any_distance) == @problem and @choices.all(choice => {
    is_gone = choice is :person(person)
      and not evidence.canon.characters.has(person)
      and not (@old_answer == choice and evidence.canon.can_name(person))
    @is_right(choice) or not (is_gone or defensible.has(choice))
  })
}
