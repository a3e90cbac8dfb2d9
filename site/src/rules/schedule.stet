// Chooses what to ask next. It picks the fact that most needs work, and then a question on it.
import random { Rng }
import ./evidence { Evidence }
import ./facts { FactId }
import ./focus { Scope }
import ./memory { Standing, standing }
import ./notebook { Notebook }
import ./problems { Problem, Reach, problem_for, problems_asking, problems_using, rests_on }
import ./questions { Ask, Finding, Kind }
import ./shown { joint_answers }

// Why a question was chosen.
pub type Reason = weak | revised | missed | due | unseen | practice

pub data Pick { problem: Problem, reason: Reason }

// `asked` is what this round has asked, and `traced` has the facts that it has found to be weak.
// Every question has to use a fact in `scope`.
pub data Situation {
  evidence: read Evidence,
  notebook: read Notebook,
  now: Moment,
  asked: List<Problem> = [],
  traced: List<FactId> = [],
  scope: Scope = :whole,
}

pub fn Situation.is_fresh(self, problem: Problem) -> Bool {
  not @asked.any(other => other.finding.ask == problem.finding.ask)
}

fn Situation.is_open(self, problem: Problem) -> Bool {
  @is_fresh(problem) and @scope.meets(problem.question.facts)
}

pub fn Situation.fresh_problems(self, id: FactId) -> List<Problem> {
  claim every problem in result { problem.question.facts.has(id) and @may_ask(problem) }
  claim if @asked.is_empty() and @is_drilled(id) { not result.is_empty() }

  problems_using(@evidence, id).filter(problem => @is_open(problem))
}

pub spec fn Situation.may_ask(self, problem: Problem) -> Bool {
  rests_on(problem, @evidence) and @is_fresh(problem) and @scope.meets(problem.question.facts)
}

spec fn Situation.is_drilled(self, id: FactId) -> Bool {
  @evidence.sound.has(id) and @scope.has(id)
}

// Only a question that needs a weak or revised fact is asked for that fact's sake.
fn Situation.problems_for(self, id: FactId, reason: Reason) -> List<Problem> {
  claim every problem in result { @may_ask(problem) and @serves(problem, id, reason) }
  claim if result.is_empty() { @is_spent(id, reason) }

  problems = @fresh_problems(id)
  if reason is not :weak | :revised { return problems }
  problems.filter(problem => problem.needs(id, @evidence.family))
}

spec fn Situation.serves(self, problem: Problem, id: FactId, reason: Reason) -> Bool {
  problem.question.facts.has(id)
    and (reason is not :weak | :revised or problem.needs(id, @evidence.family))
}

spec fn Situation.is_spent(self, id: FactId, reason: Reason) -> Bool {
  if reason is :weak | :revised { return not @can_mend(id) }
  @fresh_problems(id).is_empty() and not (@asked.is_empty() and @is_drilled(id))
}

pub spec fn Situation.can_mend(self, id: FactId) -> Bool {
  any problem in @fresh_problems(id) { problem.needs(id, @evidence.family) }
}

fn Situation.drilled_facts(self) -> List<FactId> {
  claim every id: FactId { result.has(id) == @is_drilled(id) }

  @evidence.sound.keys().filter(id => @scope.has(id))
}

fn Situation.facts_that_are(self, wanted: Standing) -> List<FactId> {
  @drilled_facts().filter(id => @notebook.standing(id, @now) == wanted)
}

pub fn Situation.pick(self, edit rng: Rng) -> Pick? {
  claim if result is some(pick) { @may_ask(pick.problem) }

  // While a question that hasn't been asked needs a weak or revised fact of the focus, such a one
  // comes first.
  claim every id, _ in @evidence.sound {
    if @scope.has(id) and @notebook.needs_mending(id) and @can_mend(id) {
      result is some(pick) and any used in pick.problem.question.facts {
        @notebook.needs_mending(used) and pick.problem.needs(used, @evidence.family)
      }
    }
  }

  // A question is only said to reuse a weak fact if it needs one, which is in the focus unless this
  // round has traced a miss to it.
  claim if result is some(pick) and pick.reason == :weak {
    any used in pick.problem.question.facts {
      @notebook.standing(used, @now) == :weak
        and pick.problem.needs(used, @evidence.family)
        and (@scope.has(used) or @traced.has(used))
    }
  }

  // Ahead of those come the facts that this round's misses were traced to.
  claim every id in @traced {
    if @notebook.standing(id, @now) == :weak and @can_mend(id) {
      result is some(pick) and any used in pick.problem.question.facts { @traced.has(used) }
    }
  }

  // No question is chosen as due, or as new ground, for the sake of a fact outside the focus.
  claim if result is some(pick) and pick.reason is :due | :unseen {
    any used in pick.problem.question.facts {
      @scope.has(used)
        and @notebook.standing(used, @now) == if pick.reason == :due { :due } else { :unseen }
    }
  }

  // It only gives up once every question on the focus has been asked.
  claim result is not none
    or every id, _ in @evidence.sound { not @scope.has(id) or @fresh_problems(id).is_empty() }

  claim result is not none
    or not @asked.is_empty()
    or every id, _ in @evidence.sound { not @scope.has(id) }

  // An answer that replaces one that was shown is called a revision, whatever it was chosen for.
  claim if result is some(pick) and @is_revision(pick.problem) { pick.reason == :revised }

  just_traced = @traced.filter(id => @notebook.standing(id, @now) == :weak)
  chosen = @pick_on(just_traced, :weak, edit rng)
    else @pick_on(@facts_that_are(:revised), :revised, edit rng)
    else @pick_on(@facts_that_are(:weak), :weak, edit rng)
    else @pick_owed()
    else @pick_again(:weak, :missed)
    else @pick_on(@facts_that_are(:due), :due, edit rng)
    else @pick_on(@facts_that_are(:unseen), :unseen, edit rng)
    else @pick_on(@facts_that_are(:held), :practice, edit rng)
    // Any question that's left is on weak or revised links, and needs none of them.
    else @pick_on(@drilled_facts(), :practice, edit rng)
    else return none
  if @is_revision(chosen.problem) { Pick { ..chosen, reason: :revised } } else { chosen }
}

fn Situation.is_revision(self, problem: Problem) -> Bool {
  @notebook.is_revision(problem.finding, @evidence.family)
}

// A question on one of these facts.
fn Situation.pick_on(self, ids: [FactId], reason: Reason, edit rng: Rng) -> Pick? {
  claim if result is some(pick) {
    @may_ask(pick.problem)
      and pick.reason == reason
      and any id in ids { @serves(pick.problem, id, reason) }
  } else {
    every id in ids { @is_spent(id, reason) }
  }

  order = @in_turn(ids, edit rng)
  for at, id in order {
    invariant every tried in order[..at] { @is_spent(tried, reason) }

    var problems = @problems_for(id, reason)
    rng.shuffle(edit problems)
    length = rng.between(2, 4)
    best = problems.min_by(problem => @preference(problem, id, length)) else continue
    return Pick { problem: best, reason }
  }

  none
}

// A random order, except that parent links and dates take turns to come first. Otherwise a whole
// round can go by on dates, since a weak date only leads on to others.
fn Situation.in_turn(self, ids: [FactId], edit rng: Rng) -> List<FactId> {
  claim every id in ids { result.has(id) }
  claim every id in result { ids.has(id) }

  kinds = @asked.map(problem => problem.question.kind).filter(kind => kind != :recall)
  is_family_turn = kinds.count(kind => kind is :kinship(_)) * 2 <= kinds.size
  var order = ids.list()
  rng.shuffle(edit order)
  order.sort_by(id => (@evidence.sound.get(id) is some(:parent(_, _))) != is_family_turn)
  order
}

// Lower is better. A fact that has just been revised is asked bare, so that the change is seen.
// After that come questions that aren't yet known, of a kind that this round has had least of.
fn Situation.preference(self, problem: Problem, id: FactId, length: Int) -> (Int, Int, Int) {
  kind = problem.question.kind
  urgency = match standing(@notebook.questions.get(problem.question), @now) {
    _ if kind == :recall => if @notebook.facts.get(id) == :revised(2) { 0 } else { 3 }
    :revised => 1
    :weak | :due | :unseen => 2
    :held => 3
  }

  repeats = @asked.count(other => are_alike(other.question.kind, kind))
  (urgency, repeats, (problem.chain.size - length).abs())
}

fn are_alike(a: Kind, b: Kind) -> Bool { a == b or (a is :kinship(_) and b is :kinship(_)) }

// A question that an edit has left owed. The comment on `Notebook` says why there are three ways.
fn Situation.pick_owed(self) -> Pick? {
  claim if result is some(pick) { @may_ask(pick.problem) and pick.reason == :revised }

  @pick_again(:revised, :revised) else @pick_reopened() else @pick_changed()
}

// A question that was reset or missed, if its own chain still gives it.
fn Situation.pick_again(self, wanted: Standing, reason: Reason) -> Pick? {
  claim if result is some(pick) { @may_ask(pick.problem) and pick.reason == reason }

  for question, memory in @notebook.questions {
    if standing(memory, @now) != wanted or not @scope.meets(question.facts) { continue }
    finding = @notebook.finding_of(question) else continue
    problem = problem_for(@evidence, question, @reach_for(finding.ask)) else continue
    if @is_open(problem) { return Pick { problem, reason } }
  }

  none
}

// A question that was reset, and that may now take another chain to answer.
fn Situation.pick_reopened(self) -> Pick? {
  claim if result is some(pick) { @may_ask(pick.problem) and pick.reason == :revised }

  for ask, _ in @notebook.reopened {
    problem =
      problems_asking(@evidence, ask, @reach_for(ask)).first_where(it => @is_open(it)) else continue
    return Pick { problem, reason: :revised }
  }

  none
}

// A changed answer that was missed comes back however far apart its years are.
fn Situation.reach_for(self, ask: Ask) -> Reach {
  if @notebook.missed_changes.has(ask.as_learned()) { :any_distance } else { :near }
}

// A question that now has another answer in place of the one that was shown.
fn Situation.pick_changed(self) -> Pick? {
  claim if result is some(pick) { @may_ask(pick.problem) and pick.reason == :revised }

  for ask in asks_in_doubt(@evidence, @notebook).flat_map(it => it.wordings()) {
    problems = problems_asking(@evidence, ask, :any_distance)
    problem = problems.first_where(it => @is_open(it) and @is_revision(it)) else continue
    return Pick { problem, reason: :revised }
  }

  none
}

// The questions whose changed answers wait, since no chain that gives one has a fact of the focus.
pub fn changed_outside(evidence: Evidence, notebook: Notebook, scope: Scope) -> List<Ask> {
  asks_in_doubt(evidence, notebook).filter(ask => {
    problems = ask.wordings().flat_map(it => problems_asking(evidence, it, :any_distance))
    changed = problems.filter(it => notebook.is_revision(it.finding, evidence.family))
    not changed.is_empty() and not changed.any(it => scope.meets(it.question.facts))
  })
}

// Searching for every question that was ever answered would be slow. While an answer's own facts
// still give it, any other would contradict them, unless it's a closer kinship.
fn asks_in_doubt(evidence: Evidence, notebook: Notebook) -> List<Ask> {
  upheld = Set.of(notebook.questions.filter_map((question, _) => notebook.finding_of(question)))
  notebook.shown.filter_map((ask, shown) => {
    is_upheld = shown.current.all(answer => match ask {
      :relation(_, _) => joint_answers(evidence.canon, evidence.family, ask).has(answer)
      else => upheld.has(Finding { ask, answer })
    })

    if is_upheld and not shown.has_lapsed() { none } else { ask }
  })
}
