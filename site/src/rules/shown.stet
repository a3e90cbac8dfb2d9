// The answers that an editor has been shown to one question. They're kept by what was asked, and
// not by a chain of facts, so they outlast any edit and can be compared with what the canon says
// now. The comment on `Notebook` says how this fits with its other records.
import json { Json }
import ./canon { Canon }
import ./family { Family }
import ./kin { routes_between }
import ./questions { Answer, Ask, span_of }

// `current` has those that were true when the question was last answered. There are several if,
// say, a child has two parents. `lapsed` has those that weren't, and that nothing has yet replaced.
pub data Shown {
  current: List<Answer> = [],
  lapsed: List<Answer> = [],
  // The other parents or reigns that the canon gave when each answer was last shown. Earlier saves
  // don't have these.
  beside: Map<Answer, List<Answer>> = Map(),
  // Whether one more has lapsed, before all of these, which an earlier version didn't save. Any
  // answer may differ from it, so the question is owed, though there's no old answer to give.
  has_unsaved: Bool = false,
}

Shown is Json { omits_defaults = true }

// The answers to `ask` that the canon gives side by side, so that none of them replaces another.
// Contradicted facts count here, since they may turn out true.
pub fn joint_answers(canon: Canon, family: Family, ask: Ask) -> List<Answer> {
  match ask {
    :parent_of(child) => family.to_parents(child).map(link => Answer.person(link.parent))
    :reign_of(ruler, realm) => {
      canon.reigns().filter(it => it.ruler == ruler and it.realm == realm).map(span_of)
    }
    :relation(a, b) => {
      routes = routes_between(family, a, b)
      fewest_links = routes.map(route => route.links.size).min()
      closest = routes.filter(route => fewest_links == route.links.size)
      closest.map(route => Answer.kin(route.kinship().as_named()))
    }
    else => []
  }
}

// The answers that were shown, and whose place `answer` would take. The latest comes last.
pub fn Shown.replaced_by(self, answer: Answer, joint: [Answer]) -> List<Answer> {
  if @current.has(answer) { return [] }
  gone = (@lapsed + @current).filter(it => it != answer and not joint.has(it))
  gone.filter(it => not (@beside.get(it) is some(others) and others.has(answer)))
}

pub fn Shown.is_revised_by(self, answer: Answer, joint: [Answer]) -> Bool {
  not @replaced_by(answer, joint).is_empty() or (@has_unsaved and not @current.has(answer))
}

pub fn Shown.has_lapsed(self) -> Bool { @has_unsaved or not @lapsed.is_empty() }

pub spec fn Shown.has(self, answer: Answer) -> Bool { @current.has(answer) or @lapsed.has(answer) }

pub fn Shown.after(self, answer: Answer, joint: [Answer]) -> Shown {
  claim every other: Answer { other == answer or @has(other) or not result.has(other) }

  // Any other answer is now a revision, unless the canon gives the two side by side.
  claim every later: Answer {
    every later_joint: List<Answer> {
      if later == answer {
        not result.is_revised_by(later, later_joint)
      } else {
        result.is_revised_by(later, later_joint) or joint.has(later) or later_joint.has(answer)
      }
    }
  }

  // A parent or a reign that the canon gives beside this one will never take its place.
  claim answer is :kin(_) or every other in joint {
    every later_joint: List<Answer> { not result.replaced_by(other, later_joint).has(answer) }
  }

  // An old answer stays owed until one that takes its place is shown.
  claim every other: Answer {
    if @has(other) { result.has(other) or @replaced_by(answer, joint).has(other) }
  }

  // So does an unsaved one, which is never made up.
  claim result.has_unsaved == @has_unsaved or (@has_unsaved and @is_revised_by(answer, joint))

  replaced = @replaced_by(answer, joint).last()
  others = (@lapsed + @current).filter(it => it != answer and replaced != it)
  var beside = @beside.filter((it, _) => others.has(it))
  companions = joint.filter(it => it != answer)
  if answer is not :kin(_) and not companions.is_empty() { beside[answer] = companions }
  Shown {
    current: others.filter(it => joint.has(it)) + [answer],
    lapsed: others.filter(it => not joint.has(it)),
    beside,
    // As the oldest, it's the last to be replaced.
    has_unsaved: @has_unsaved and (replaced is not none or @current.has(answer)),
  }
}
