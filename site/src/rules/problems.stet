// Turns facts into questions. The search proposes chains freely, and only `pose` can admit one.
import ./contradictions { is_blamed }
import ./deduce { deduce, follows }
import ./evidence { Evidence }
import ./facts { FactId, PersonId, Reign, Statement, Year }
import ./family { Family }
import ./kin { Route, routes_between, routes_through }
import ./questions { Ask, Finding, Kind, Question, dated_event, recall_of }

// How far apart two dates may be, to be compared. That's only worth asking if they're close enough
// to confuse, unless a revision has changed the answer.
pub type Reach = near | any_distance

const near_years = 12

fn Reach.spans(self, a: Year, b: Year) -> Bool {
  self == :any_distance or (Int(a) - b).abs() <= near_years
}

// A date is only tried with the facts in `among`, which may be all the sound ones or just a few.
// Births and deaths are only compared if they're within `reach`. Neither limits a kinship.
data Search { evidence: read Evidence, among: read Map<FactId, Statement>, reach: Reach }

// A question, with the statements that it rests on and the answer that they give.
pub type Problem {
  pub readonly question: Question,
  pub readonly chain: List<Statement>,
  pub readonly finding: Finding,
}
  claim follows(@finding, @chain)
  claim @finding.answer != :unrecorded

// Each link of the chain is a fact that the canon has now, and that nothing contradicts.
pub spec fn rests_on(problem: Problem, evidence: Evidence) -> Bool {
  problem.chain.size == problem.question.facts.size and every i, id in problem.question.facts {
    evidence.canon.statement(id) == problem.chain[i] and not is_blamed(evidence.contradictions, id)
  }
}

// Whether it takes this fact to know the answer. Full siblings are siblings by either parent, so
// that needs none of its links. A contradicted link counts as a way round, since an editor may know
// it.
pub fn Problem.needs(self, id: FactId, family: Family) -> Bool {
  claim if result { @question.facts.has(id) }

  if not @question.facts.has(id) { return false }
  (:relation(a, b), :kin(kinship)) = (@finding.ask, @finding.answer) else return true
  routes_between(family, a, b).all(route => {
    route.links.has(id) or route.kinship().as_named() != kinship.as_named()
  })
}

pub fn pose(evidence: Evidence, question: Question) -> Problem? {
  claim if result is some(problem) { problem.question == question and rests_on(problem, evidence) }
  claim every id, _ in evidence.sound {
    if question == recall_of(id) { result is not none }
  }

  if not question.facts.all(id => evidence.sound.has(id)) { return none }
  chain = question.facts.map(id => evidence.sound[id])
  Problem { question, chain, finding: try deduce(question.kind, chain) }
}

// Every question that's worth asking and that rests on this fact.
pub fn problems_using(evidence: Evidence, id: FactId) -> List<Problem> {
  claim every problem in result {
    problem.question.facts.has(id) and rests_on(problem, evidence)
  }

  // A fact that nothing contradicts can always be asked, if only by itself.
  claim if evidence.sound.has(id) {
    any problem in result { problem.question == recall_of(id) }
  }

  Search { evidence, among: evidence.sound, reach: :near }.problems_on(id)
}

// The question's problem, if the search still gives it.
pub fn problem_for(evidence: Evidence, question: Question, reach: Reach) -> Problem? {
  claim if result is some(problem) { problem.question == question and rests_on(problem, evidence) }

  among = evidence.sound.filter((id, _) => question.facts.has(id))
  problems = Search { evidence, among, reach }.problems_on(try question.facts.first())
  problems.first_where(problem => problem.question == question)
}

// The problems that ask this, whichever chains answer it now.
pub fn problems_asking(evidence: Evidence, ask: Ask, reach: Reach) -> List<Problem> {
  claim every problem in result { problem.finding.ask == ask and rests_on(problem, evidence) }

  among = evidence.sound.filter((_, statement) => bears_on(statement, ask))
  leads = among.filter((_, statement) => is_lead(statement, ask)).keys()
  search = Search { evidence, among, reach }
  leads.flat_map(id => search.problems_on(id)).filter(it => it.finding.ask == ask)
}

// Whether the statement is a lead for `ask`, or a date that could be put with one.
fn bears_on(statement: Statement, ask: Ask) -> Bool {
  is_lead(statement, ask) or match ask {
    :ruler_at(_, realm) | :successor_of(_, realm) => {
      statement is :reigned(reign) and reign.realm == realm
    }
    :age_at_death(person)
        | :age_at_crowning(person, _)
        | :elder_of(_, person)
        | :alive_at(person, _) => {
      statement.subject() == person
    }
    else => false
  }
}

// Every chain that answers `ask` has such a statement, so the search can start from those alone.
fn is_lead(statement: Statement, ask: Ask) -> Bool {
  event = dated_event(statement)?.0
  match ask {
    :year_of(wanted) | :ruler_at(wanted, _) | :alive_at(_, wanted) => event == wanted
    :age_at_death(person) | :age_at_crowning(person, _) | :elder_of(person, _) => {
      event == :birth(person)
    }
    :reign_of(ruler, _) | :successor_of(ruler, _) => {
      statement is :reigned(reign) and reign.ruler == ruler
    }
    :parent_of(person) | :relation(person, _) => {
      statement is :parent(_, _) and statement.mentions(person)
    }
  }
}

// The questions that this search finds on one fact.
fn Search.problems_on(self, id: FactId) -> List<Problem> {
  claim every problem in result {
    problem.question.facts.has(id) and rests_on(problem, @evidence)
  }

  claim if @evidence.sound.has(id) {
    any problem in result { problem.question == recall_of(id) }
  }

  var problems = List<Problem>()
  for at, question in @proposals(id) {
    invariant at == 0 or any problem in problems { problem.question == recall_of(id) }

    problem = pose(@evidence, question) else continue
    if question.facts.has(id) and is_clear(@evidence, problem) { problems.push(problem) }
  }

  problems
}

fn Search.proposals(self, id: FactId) -> List<Question> {
  claim if @evidence.sound.has(id) { result.first() == recall_of(id) } else { result.is_empty() }

  statement = @evidence.sound.get(id) else return []
  derived = if statement is :parent(_, child) {
    routes_through(@evidence.family, id, child).map(kinship_question)
  } else {
    @date_questions(id, statement)
  }

  [recall_of(id)] + derived
}

// A pair is always asked about the same way round, so that it's one question with one record.
// Elders tend to be entered first, so the order of entry alone would give the answer away.
fn goes_first(a: Int, b: Int) -> Bool { (a < b) == (a % 2 == b % 2) }

fn kinship_question(route: Route) -> Question {
  chosen = if goes_first(Int(route.people[0]), Int(route.end())) { route } else { route.reversed() }
  Question { kind: :kinship(chosen.up), facts: chosen.links }
}

fn Search.date_questions(self, id: FactId, statement: Statement) -> List<Question> {
  var questions = List<Question>()
  year = birth_or_death_year(statement)
  for other_id, other in @among {
    if other_id == id or other is :parent(_, _) { continue }
    var kinds: List<Kind> = [:ruler, :age, :successor]
    if (year, birth_or_death_year(other)) is (some(a), some(b)) and @reach.spans(a, b) {
      kinds.push(:alive)
      is_first = goes_first(Int(id), Int(other_id))
      questions.push(Question {
        kind: :elder,
        facts: if is_first { [id, other_id] } else { [other_id, id] },
      })
    }

    for kind in kinds {
      questions.push(Question { kind, facts: [id, other_id] })
      questions.push(Question { kind, facts: [other_id, id] })
    }
  }

  questions + @lifetime_questions(id)
}

// Asks whether someone was alive for an event that's within reach of one end of their life.
fn Search.lifetime_questions(self, id: FactId) -> List<Question> {
  var births = Map<PersonId, (FactId, Year)>()
  for birth, statement in @among {
    if statement is :born(person, year) { births[person] = (birth, year) }
  }

  var questions = List<Question>()
  for death, statement in @among {
    :died(person, death_year) = statement else continue
    (birth, birth_year) = births.get(person) else continue
    events: List<FactId> = if id == birth or id == death { @among.keys() } else { [id] }
    for event in events {
      year = birth_or_death_year(@among[event]) else continue
      if @reach.spans(year, birth_year) or @reach.spans(year, death_year) {
        questions.push(Question { kind: :alive, facts: [birth, death, event] })
      }
    }
  }

  questions
}

fn birth_or_death_year(statement: Statement) -> Year? { dated_event(statement)?.1 }

// "When she took the throne" is unclear of someone who took it twice, and "who took it next" is
// unclear of a year in which two did. A contradicted reign counts, since it may turn out true.
fn is_clear(evidence: Evidence, problem: Problem) -> Bool {
  match (problem.question.kind, problem.chain[..]) {
    (:age, [_, :reigned(reign)]) => is_only_reign(evidence, reign)
    (:successor, [:reigned(before), :reigned(after)]) => {
      reigns = evidence.canon.reigns()
      rivals = reigns.count(other => other.realm == after.realm and other.from == after.from)
      rivals == 1 and is_only_reign(evidence, before)
    }
    else => true
  }
}

fn is_only_reign(evidence: Evidence, reign: Reign) -> Bool {
  evidence.canon.reigns().count(other => other.ruler == reign.ruler and other.realm == reign.realm)
    == 1
}
