// An editor's notebook is the canon and their progress on it. The two only change together, here,
// so no edit can leave progress standing on a fact that has changed.
import json { Json }
import ./canon { Canon, Character, Origin, Refusal }
import ./deduce { deduce }
import ./facts { Fact, FactId, PersonId, Statement }
import ./family { Family, links_in }
import ./focus { Focus }
import ./memory { Memory, Standing, after_right_answer, is_mending, standing }
import ./problems { Problem }
import ./questions { Answer, Ask, Finding, Question, recall_of }
import ./shown { Shown, joint_answers }

// An edit can leave a question owed in three ways. Each has its own record here, and
// `Situation.pick_owed` collects them in this order.
//
// 1. A fact in its chain was revised. `questions` marks that chain, which is asked again.
// 2. After that revision, the chain no longer answers what it asked, as when a birth moves into the
//    next reign. `reopened` keeps what was asked, so that another chain can be found for it.
// 3. Its answer changed, perhaps with no fact revised, as when one is struck and another entered.
//    `shown` keeps the answers that verdicts gave, to compare with what the canon gives now.
//
// A reply settles the first two, and a verdict the third. A miss then comes back as any other does,
// but `missed_changes` has to keep it within the search's reach.
pub type Notebook {
  pub readonly canon: Canon,
  pub readonly facts: Map<FactId, Memory> = Map(),
  pub readonly questions: Map<Question, Memory> = Map(),
  // What each reset question asked, with the chain that it had. An entry goes if one of those facts
  // is struck, so it isn't meant to outlast their ids, and is keyed by the ask as they word it.
  pub readonly reopened: Map<Ask, Question> = Map(),
  // No edit touches this. It outlasts the ids that decide an ask's wording, so its keys and answers
  // are in the form that `Finding.as_learned` gives.
  pub readonly shown: Map<Ask, Shown> = Map(),
  // What the drill is aimed at. With no picks, that's the whole world.
  pub readonly focus: Focus = Map(),
  // The questions whose changed answers were missed, and haven't been given rightly since. No edit
  // touches this either, so it's keyed as `shown` is.
  pub readonly missed_changes: Set<Ask> = Set(),
}

pub Notebook is Json

pub fn Notebook.new(canon: Canon) -> Notebook { Notebook { canon } }

// What the question's facts give now, whether or not the drill would ask it.
pub fn Notebook.finding_of(self, question: Question) -> Finding? {
  deduce(question.kind, question.facts.filter_map(id => @canon.statement(id)))?.as_learned()
}

// Whether this answer takes the place of one that the editor was shown. `family` is the canon's.
pub fn Notebook.is_revision(self, finding: Finding, family: Family) -> Bool {
  Finding { ask, answer } = finding.as_learned()
  @shown.get(ask) is some(shown) and shown.is_revised_by(answer, joint_answers(@canon, family, ask))
}

pub spec fn Notebook.has_shown(self, ask: Ask, answer: Answer) -> Bool {
  @shown.get(ask) is some(shown) and shown.has(answer)
}

// The answers that this one takes the place of, with the latest last.
pub fn Notebook.old_answers(self, finding: Finding, family: Family) -> List<Answer> {
  spec now = finding.as_learned()
  claim every before in result { @has_shown(now.ask, before) and before != now.answer }

  Finding { ask, answer } = finding.as_learned()
  shown = @shown.get(ask) else return []
  shown.replaced_by(answer, joint_answers(@canon, family, ask))
}

pub fn Notebook.standing(self, id: FactId, now: Moment) -> Standing {
  standing(@facts.get(id), now)
}

pub fn Notebook.needs_mending(self, id: FactId) -> Bool {
  @facts.get(id) is some(:weak(_) | :revised(_))
}

// The questions that have been answered, and that a change to this fact would reset.
pub fn Notebook.practised_on(self, id: FactId) -> Int {
  @questions.count((question, _) => question.facts.has(id))
}

pub spec fn same_progress(before: Notebook, after: Notebook) -> Bool {
  identical(after.facts, before.facts)
    and identical(after.questions, before.questions)
    and identical(after.reopened, before.reopened)
    and identical(after.shown, before.shown)
    and identical(after.missed_changes, before.missed_changes)
}

// Nothing has changed for any other fact, or for any question that doesn't rest on this one.
spec fn only_touches(id: FactId, before: Notebook, after: Notebook) -> Bool {
  (every other: FactId {
    other == id or after.facts.get(other) == before.facts.get(other)
  })
    and every question: Question {
      question.facts.has(id) or after.questions.get(question) == before.questions.get(question)
    }
}

// Every fact that the canon had is still there, as it was.
pub spec fn keeps_facts(before: Notebook, after: Notebook) -> Bool {
  every id, fact in before.canon.facts { after.canon.facts.get(id) == fact }
}

pub spec fn is_unchanged(id: FactId, before: Notebook, after: Notebook) -> Bool {
  after.canon.statement(id) == before.canon.statement(id)
}

// The rule for any edit, however many facts it changes. Progress on a fact is kept if the fact is,
// comes up for review if it's revised, and goes if it's struck. So does that on each question that
// rests on it, and no question gains progress.
pub spec fn resets_just_what_changed(before: Notebook, after: Notebook) -> Bool {
  (every id, _ in before.canon.facts {
    if not after.canon.facts.has(id) {
      not after.facts.has(id)
    } else if is_unchanged(id, before, after) {
      after.facts.get(id) == before.facts.get(id)
    } else {
      after.facts.get(id) == :revised(2)
    }
  })
    and (every question, memory in before.questions {
      if (every id in question.facts { before.canon.facts.has(id) }) {
        if (any id in question.facts { not after.canon.facts.has(id) }) {
          not after.questions.has(question)
        } else if (every id in question.facts { is_unchanged(id, before, after) }) {
          after.questions.get(question) == memory
        } else {
          after.questions.get(question) == :revised(1)
        }
      }
    })
    and (every id, _ in after.facts { after.canon.facts.has(id) or before.facts.has(id) })
    and every question, _ in after.questions { before.questions.has(question) }
}

// Two edits in a row keep the rule too, unless the second takes back some of the first.
pub proof fn edits_add_up(before: Notebook, midway: Notebook, after: Notebook) {
  require resets_just_what_changed(before, midway) and resets_just_what_changed(midway, after)
  require every id, _ in before.canon.facts {
    is_unchanged(id, before, midway)
      or is_unchanged(id, midway, after)
      or (midway.canon.facts.has(id) and not after.canon.facts.has(id))
  }

  claim resets_just_what_changed(before, after)
}

pub fn Notebook.revise(edit self, id: FactId, fact: Fact) {
  spec is_changed = succeeds and (old @canon).statement(id) != fact.statement
  claim only_touches(id, old self, self)
  claim if succeeds { @canon.facts.get(id) == fact }
  claim every other: FactId {
    other == id or @canon.facts.get(other) == (old @canon).facts.get(other)
  }

  claim resets_just_what_changed(old self, self)
  claim identical(@shown, old @shown)

  // A refused edit resets nothing, and nor does one that only changes the source.
  claim if not is_changed { same_progress(old self, self) }

  // Otherwise the fact comes up for review, with each question on it that had been answered.
  claim if is_changed {
    @facts.get(id) == :revised(2) and every question, _ in old @questions {
      if question.facts.has(id) { @questions.get(question) == :revised(1) }
    }
  }

  // No question is reopened unless it rests on this fact.
  claim every ask, question in @reopened {
    question.facts.has(id) or (old @reopened).get(ask) == question
  }

  before = @canon.statement(id) else fail Refusal.unknown_fact
  @canon.replace_fact(id, fact)
  if before == fact.statement { return }

  @reopen(id, before)
  @facts[id] = :revised(2)
  questions = @questions.keys()
  for at, question in questions {
    // Of the questions that have been passed, just those on this fact are up for review.
    invariant every other: Question {
      @questions.get(other)
        == if questions[..at].has(other) and other.facts.has(id) {
          :revised(1)
        } else {
          (old @questions).get(other)
        }
    }

    if question.facts.has(id) { @questions[question] = :revised(1) }
  }
}

// Notes what each answered question on this fact asked, back when the fact said `before`.
fn Notebook.reopen(edit self, id: FactId, before: Statement) {
  for question, _ in @questions {
    if not question.facts.has(id) { continue }
    chain =
      question.facts.filter_map(link => if link == id { before } else { @canon.statement(link) })
    finding = deduce(question.kind, chain) else continue
    if can_reopen(finding.ask) { @reopened[finding.ask] = question }
  }
}

// Another chain would give another parent or reign. That's only owed if it replaces the one that
// was shown, so those are left to `shown`.
fn can_reopen(ask: Ask) -> Bool { ask is not :parent_of(_) | :reign_of(_, _) }

pub fn Notebook.add_fact(edit self, fact: Fact) -> FactId {
  claim same_progress(old self, self) and keeps_facts(old self, self)

  @canon.add_fact(fact)
}

// A fact that someone else has added is news to this editor, just as a revision is.
pub fn Notebook.add_for_review(edit self, fact: Fact) -> FactId {
  claim if fails {
    same_progress(old self, self)
  } else {
    @facts.get(result) == :revised(2) and only_touches(result, old self, self)
  }

  claim resets_just_what_changed(old self, self)

  id = @canon.add_fact(fact)
  @facts[id] = :revised(2)
  id
}

pub fn Notebook.strike(edit self, id: FactId) {
  claim only_touches(id, old self, self)
  claim not @canon.facts.has(id) and not @facts.has(id)
  claim every question, _ in @questions { not question.facts.has(id) }
  claim every _, question in @reopened { not question.facts.has(id) }
  claim every other: FactId {
    other == id or @canon.facts.get(other) == (old @canon).facts.get(other)
  }

  claim resets_just_what_changed(old self, self)
  claim identical(@shown, old @shown)

  @canon.remove_fact(id)
  @facts.retain((other, _) => other != id)
  @questions.retain((question, _) => not question.facts.has(id))
  @reopened.retain((_, question) => not question.facts.has(id))
}

pub fn Notebook.strike_all(edit self, ids: [FactId]) {
  claim resets_just_what_changed(old self, self)
  claim every id: FactId {
    @canon.facts.get(id) == if ids.has(id) { none } else { (old @canon).facts.get(id) }
  }

  for id in ids {
    spec midway = self
    @strike(id)
    proof edits_add_up(old self, midway, self)
  }
}

pub fn Notebook.retitle(edit self, title: Str) {
  claim same_progress(old self, self)

  @canon.retitle(title)
}

pub fn Notebook.set_focus(edit self, focus: Focus) {
  // No progress changes, and so no review that's owed is lost.
  claim same_progress(old self, self) and identical(@canon, old @canon)
  claim identical(@focus, focus)

  @focus = focus
}

pub fn Notebook.add_character(edit self, character: Character) -> PersonId {
  claim same_progress(old self, self)

  @canon.add_character(character)
}

pub fn Notebook.change_character(edit self, id: PersonId, character: Character) {
  claim same_progress(old self, self)

  @canon.change_character(id, character)
}

pub fn Notebook.set_origins(edit self, origins: Map<Origin, PersonId>) {
  claim same_progress(old self, self) and identical(@canon.facts, old @canon.facts)

  @canon.set_origins(origins)
  @canon.add_missing_origins()
}

pub fn Notebook.remove_character(edit self, person: PersonId) {
  // The facts that mention them are struck, with the questions on those, and all else is kept.
  claim every id, fact in old @canon.facts {
    if fact.statement.mentions(person) {
      not @canon.facts.has(id)
    } else {
      @canon.facts.get(id) == fact
    }
  }

  claim every id, _ in @canon.facts { (old @canon).facts.has(id) }
  claim resets_just_what_changed(old self, self)
  claim identical(@shown, old @shown)

  if @focus.has(:line(person)) and @canon.characters.get(person) is some(character) {
    @focus[:line(person)] = character.name
  }

  @strike_all(@canon.facts_about(person))
  @canon.remove_character(person)
}

// A new world's answers don't revise the last one's, even if the two share some names, and
// it has no focus.
pub fn Notebook.forget_last_world(edit self) {
  @shown = Map()
  @missed_changes = Set()
  @focus = Map()
  @canon.forget_removed()
}

pub fn Notebook.is_current(self, problem: Problem) -> Bool {
  claim result
    == (problem.chain.size == problem.question.facts.size
      and every i, id in problem.question.facts { @canon.statement(id) == problem.chain[i] })

  ids = problem.question.facts
  ids.map(id => @canon.statement(id)) == problem.chain.map(statement => some(statement))
}

// Another tab may have revised a fact since the problem was posed. Then the answer doesn't count.
pub fn Notebook.record(edit self, problem: Problem, is_right: Bool, now: Moment) {
  spec counts = (old self).is_current(problem)
  claim identical(@canon, old @canon)
  claim if not counts { same_progress(old self, self) }
  claim every other: Question {
    other == problem.question or @questions.get(other) == (old @questions).get(other)
  }

  claim every id: FactId {
    problem.question.facts.has(id) or @facts.get(id) == (old @facts).get(id)
  }

  // A miss doesn't say which of its facts was forgotten. Only a miss on the bare fact does.
  claim if not is_right and problem.question.kind != :recall { identical(@facts, old @facts) }
  claim if counts and not is_right {
    @questions.get(problem.question) == :weak(1) and every id: FactId {
      if problem.question == recall_of(id) { @facts.get(id) == :weak(2) }
    }
  }

  // A right answer counts for the question and for each of its facts, and sets none of them back.
  // But a weak or revised fact that it didn't need stays just as it was.
  claim if counts and is_right {
    @questions.get(problem.question)
        == after_right_answer((old @questions).get(problem.question), now)
      and every id in problem.question.facts {
        before = (old @facts).get(id)
        if before is some(:weak(_) | :revised(_))
            and not problem.needs(id, Family(links_in(@canon))) {
          @facts.get(id) == before
        } else {
          is_mending(before, @facts.get(id))
        }
      }
  }

  // What a revision reopened stays open until it's answered, by whichever chain.
  claim every ask, _ in old @reopened {
    @reopened.has(ask) != (counts and ask == problem.finding.ask)
  }

  // A reply shows no answer. Only a verdict does.
  claim identical(@shown, old @shown)

  if not @is_current(problem) { return }
  family = Family(links_in(@canon))
  @settle_owed(problem.finding, is_right, family)
  question = problem.question
  if is_right {
    @questions[question] = after_right_answer(@questions.get(question), now)
    credited = question.facts.filter(id => not @needs_mending(id) or problem.needs(id, family))
    for at, id in credited {
      invariant every other: FactId {
        if credited[..at].has(other) {
          is_mending((old @facts).get(other), @facts.get(other))
        } else {
          @facts.get(other) == (old @facts).get(other)
        }
      }

      @facts[id] = after_right_answer(@facts.get(id), now)
    }
  } else {
    @questions[question] = :weak(1)
    if question.kind == :recall { @facts[question.facts[0]] = :weak(2) }
  }
}

// Any reply closes a reopened question. A changed answer that's missed is noted now, since once its
// verdict is shown it no longer counts as changed.
fn Notebook.settle_owed(edit self, finding: Finding, is_right: Bool, family: Family) {
  @reopened.retain((ask, _) => ask != finding.ask)
  if is_right {
    _ = @missed_changes.swap_remove(finding.ask.as_learned())
  } else if @is_revision(finding, family) {
    @missed_changes.add(finding.ask.as_learned())
  }
}

// Notes that a verdict has given this problem's answer.
pub fn Notebook.show(edit self, problem: Problem) {
  spec counts = (old self).is_current(problem)
  claim identical(self, Notebook { ..old self, shown: @shown })

  // Its answer is now on record, and no other question's has changed.
  spec learned = problem.finding.as_learned()
  claim if counts {
    @shown.get(learned.ask) is some(shown) and shown.current.has(learned.answer)
  }

  claim every ask: Ask {
    ask == learned.ask or @shown.get(ask) == (old @shown).get(ask)
  }

  // No other answer goes on record, and this one has no old answer from now on.
  claim every answer: Answer {
    if @has_shown(learned.ask, answer) {
      answer == learned.answer or (old self).has_shown(learned.ask, answer)
    }
  }

  claim every family: Family {
    if counts { @old_answers(problem.finding, family).is_empty() }
  }

  if not @is_current(problem) { return }
  Finding { ask, answer } = problem.finding.as_learned()
  joint = joint_answers(@canon, Family(links_in(@canon)), ask)
  @shown[ask] = (@shown.get(ask) else Shown {}).after(answer, joint)
}

// For saves.stet alone. `shown` has the records that an earlier save lacked, or kept another way.
pub fn Notebook.bring_up_to_date(edit self, shown: Map<Ask, Shown>) {
  claim every ask: Ask {
    @shown.get(ask) == if shown.has(ask) { shown.get(ask) } else { (old @shown).get(ask) }
  }

  for ask, answers in shown { @shown[ask] = answers }

  // Earlier versions reopened every kind of question, and the first gave characters no origins.
  @reopened.retain((ask, _) => can_reopen(ask))
  @canon.add_missing_origins()
}
