// For the tests that drill a canon, change it at random, and judge what follows by its words.
import random { Rng }
import ./canon { Canon, Character }
import ./drafts { FactDraft, draft_of }
import ./evidence { Evidence }
import ./facts { Fact, FactId, Reign, Statement, Year }
import ./helpers { start, study }
import ./invent { invent }
import ./notebook { Notebook }
import ./problems { Problem }
import ./schedule { Pick, Situation }
import ./wording { label, prompt, sentence }

// A problem as an editor knows it, which is by its words. A child may have two parents, and a ruler
// two reigns, so such an answer holds for as long as its one fact does.
pub data Lesson { question: Text, answer: Text, fact: Text? }

pub fn lesson_of(canon: Canon, problem: Problem) -> Lesson {
  ask = problem.finding.ask
  Lesson {
    question: match ask {
      :elder_of(a, b) => "Elder: {[canon.name(a), canon.name(b)].sorted().join(", ")}"
      else => prompt(canon, ask)
    },
    answer: label(canon, ask, problem.finding.answer),
    fact: if ask is :parent_of(_) | :reign_of(_, _) {
      sentence(canon, problem.chain[0])
    } else {
      none
    },
  }
}

// Answers every pick rightly, until the questions run out, and returns those picks.
pub fn answer_all(take notebook: Notebook, seed: Int, now: Moment = start) -> List<Pick> {
  evidence = Evidence(notebook.canon)
  var rng = random.new(seed), made = List<Pick>()
  loop {
    asked = made.map(pick => pick.problem)
    pick = Situation { evidence, notebook, now, asked }.pick(edit rng) else return made
    study(edit notebook, pick.problem, true, now)
    made.push(pick)
  }
}

// The answers that come up as revisions, which are then on record.
pub fn review(edit notebook: Notebook) -> List<Text> {
  revisions = answer_all(notebook, 1).filter(pick => pick.reason == :revised)
  for pick in revisions { study(edit notebook, pick.problem, true, start) }
  revisions.map(pick => lesson_of(notebook.canon, pick.problem).answer)
}

// A character whom a fact brings back is "they", and the same answers must keep the same words.
pub fn neutral_dynasty(seed: Int) -> Canon {
  var canon = invent(seed, size: 7)
  for id, character in copy canon.characters {
    canon.change_character(id, Character { ..character, pronouns: :they })
  }

  canon
}

// The same kind of statement, with another year, parent or end.
pub fn retold(notebook: Notebook, statement: Statement, edit rng: Rng) -> Statement {
  people = notebook.canon.characters.keys()
  shift = rng.between(-15, 15)
  match statement {
    :born(person, year) => :born(person, Year(year + shift))
    :died(person, year) => :died(person, Year(year + shift))
    :parent(_, child) => :parent(people[rng.below(people.size)], child)
    :reigned(reign) => :reigned(Reign { ..reign, until: Year(reign.end() - shift.abs()) })
  }
}

// Changes the canon in some way that revises no fact. What's refused is left out.
pub fn add_or_strike(edit notebook: Notebook, first: Canon, edit rng: Rng) {
  id = first.facts.keys()[rng.below(first.facts.size)]
  (statement, draft) = (first.facts[id].statement, draft_of(first, id))
  var other = Notebook(first)
  other.revise(id, Fact { statement: retold(other, statement, edit rng) }) catch _ {}
  way = rng.below(5)
  if way <= 2 {
    notebook.strike_all(notebook.canon.facts.keys().filter(it => {
      now = draft_of(notebook.canon, it)
      now.kind == draft.kind and now.person == draft.person and now.parent == draft.parent
    }))
  }

  if way == 4 and notebook.canon.find_character(draft.person) is some(person) {
    notebook.remove_character(person)
  }

  entered: List<FactId> = match way {
    0 => []
    4 => other.canon.facts_about(statement.subject())
    else => [id]
  }

  for again in entered {
    _ = FactDraft { ..draft_of(other.canon, again), id: none }.save(edit notebook) catch _ {
      continue
    }
  }
}
