// How well one fact or one question is remembered, and when it's next due.
import json { Json }

const intervals: [Duration] = [24h, 72h, 168h, 504h, 1440h, 4320h]

pub type Level = Int where 0 <= it < intervals.size

// How many right answers it will take to be trusted again.
pub type Owed = Int where 1 <= it <= 2

// Something that has never been asked has no Memory.
pub type Memory = revised(Owed) | weak(Owed) | held(level: Level, due: Moment)

Memory is Json

pub type Standing = revised | weak | due | unseen | held

pub fn standing(memory: Memory?, now: Moment) -> Standing {
  claim (result == :weak) == (memory is some(:weak(_)))
  claim (result == :revised) == (memory is some(:revised(_)))

  match memory else return :unseen {
    :revised(_) => :revised
    :weak(_) => :weak
    :held(_, due) => if due <= now { :due } else { :held }
  }
}

// It's now known, or else it needs one more right answer where it needed two.
pub spec fn is_mending(before: Memory?, after: Memory?) -> Bool {
  after is some(:held(_, _))
    or (before == :weak(2) and after == :weak(1))
    or (before == :revised(2) and after == :revised(1))
}

pub fn after_right_answer(memory: Memory?, now: Moment) -> Memory {
  claim is_mending(memory, result)

  // One lucky guess doesn't mend what has just been missed or revised.
  claim if memory is some(:weak(2) | :revised(2)) { standing(result, now) == standing(memory, now) }

  // Answering again before it's due doesn't put off the review, so cramming earns nothing.
  claim if standing(memory, now) == :held { memory == result }

  match memory else return held_at(0, now) {
    :revised(2) => :revised(1)
    :weak(2) => :weak(1)
    :revised(_) | :weak(_) => held_at(0, now)
    :held(level, due) if due <= now => held_at(min(level + 1, intervals.size - 1), now)
    :held(level, due) => :held(level, due)
  }
}

fn held_at(level: Level, now: Moment) -> Memory { :held(level, now + intervals[level]) }
