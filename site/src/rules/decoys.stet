// Invents wrong answers that are close enough to tempt. cards.stet decides which may be offered.
import random { Rng }
import ./canon { Canon }
import ./facts { PersonId }
import ./kin { max_generations }
import ./questions { Answer, Ask, Finding, Kinship }

// The most tempting come first. The list may include the right answer.
pub fn decoys(canon: Canon, finding: Finding, edit rng: Rng) -> List<Answer> {
  match (finding.ask, finding.answer) {
    (:elder_of(a, b), _) => [:person(a), :person(b), :same_year]
    (_, :life(_)) => [:life(:unborn), :life(:living), :life(:dead)]
    (_, :year(year)) => ladder(year, rng.between(2, 6), edit rng).map(it => Answer.year(it))
    // Years alone leave an age uncertain by one, so the others are well clear of it.
    (_, :age(age)) => ladder(age, rng.between(4, 8), edit rng).map(it => Answer.age(it))
    (_, :span(from, until)) => spans(from, until, edit rng)
    (_, :kin(kinship)) => kinships(kinship, edit rng)
    (ask, :person(person)) => people(canon, ask, person, edit rng) + [:unrecorded]
    (_, :same_year | :unrecorded) => []
  }
}

// The same, but with the old answer first. A number or a span would stand out among the usual ones,
// so it and the right answer are each given a neighbor, and any of the four could be the old one.
pub fn decoys_with(
  old_answer: Answer,
  canon: Canon,
  finding: Finding,
  edit rng: Rng,
) -> List<Answer> {
  claim result.first() == old_answer

  others = match (finding.answer, old_answer) {
    (:year(a), :year(b)) => neighbors(a, b, rng.between(2, 6), edit rng).map(it => Answer.year(it))
    (:age(a), :age(b)) => neighbors(a, b, rng.between(4, 8), edit rng).map(it => Answer.age(it))
    (:span(a, a_end), :span(b, b_end)) => neighboring_spans(a, a_end, b, b_end, edit rng)
    else => decoys(canon, finding, edit rng)
  }

  [old_answer] + others.filter(it => it != old_answer)
}

// Both numbers, moved alike. Neither lands within one of the other, or crosses below zero.
fn neighbors(a: Int, b: Int, step: Int, edit rng: Rng) -> List<Int> {
  distance = if ((a - b).abs() - step).abs() <= 1 { step + 3 } else { step }
  has_room = not 0 <= a < distance and not 0 <= b < distance
  shift = if has_room and rng.chance(0.5) { -distance } else { distance }
  [a + shift, b + shift]
}

// Both spans, with their ends moved alike if they share one, and otherwise their starts.
fn neighboring_spans(a: Int, a_end: Int?, b: Int, b_end: Int?, edit rng: Rng) -> List<Answer> {
  step = rng.between(2, 6)
  if a_end is none and b_end is none {
    return neighbors(a, b, step, edit rng).map(it => Answer.span(it, none))
  }

  has_room =
    [(a, a_end), (b, b_end)].all(((from, until)) => until is not some(end) or end - from > 12)
  inward = if has_room and rng.chance(0.5) { step } else { -step }
  if a_end == b_end and a_end is some(end) {
    return [:span(a, end - inward), :span(b, end - inward)]
  }

  [:span(a + inward, a_end), :span(b + inward, b_end)]
}

// Four evenly spaced numbers, of which any may be the true one. They don't cross below zero.
fn ladder(truth: Int, step: Int, edit rng: Rng) -> List<Int> {
  rungs_below = rng.between(0, if truth < 0 { 3 } else { min(3, truth / step) })
  List.filled_by(4, i => truth + (i - rungs_below) * step)
}

// Two starts and two ends in every pairing, so that counting them doesn't give the answer away.
fn spans(from: Int, until: Int?, edit rng: Rng) -> List<Answer> {
  end = until else return ladder(from, rng.between(2, 6), edit rng).map(it => Answer.span(it, none))
  has_room = end - from > 12
  other_from = from + rng.between(2, 6) * (if has_room and rng.chance(0.5) { 1 } else { -1 })
  other_end = end + rng.between(2, 6) * (if has_room and rng.chance(0.5) { -1 } else { 1 })
  [:span(from, other_end), :span(other_from, end), :span(other_from, other_end)]
}

fn kinships(truth: Kinship, edit rng: Rng) -> List<Answer> {
  var near = List<Kinship>()
  for up in 0..=max_generations {
    for down in 0..=max_generations {
      kinship = Kinship { up, down }
      if up + down > 0 and kinship == kinship.as_named() { near.push(kinship) }
    }
  }

  rng.shuffle(edit near)
  near.sort_by(it => ((it.up - truth.up).abs() + (it.down - truth.down).abs() + 1) / 2)
  near.map(it => Answer.kin(it))
}

// People of about the right generation. If the question is about a throne, those who have held it
// come first, and then other rulers.
fn people(canon: Canon, ask: Ask, truth: PersonId, edit rng: Rng) -> List<Answer> {
  (named, throne): (PersonId, Text?) = match ask {
    :ruler_at(event, realm) => (event.person(), realm)
    :successor_of(ruler, realm) => (ruler, realm)
    :parent_of(child) => (child, none)
    else => (truth, none)
  }

  reigns = canon.reigns()
  rulers = Set.of(reigns.map(reign => reign.ruler))
  holders = Set.of(reigns.filter(reign => throne == reign.realm).map(reign => reign.ruler))
  births = canon.birth_years()
  var others = canon.characters.keys().filter(person => person != named)
  rng.shuffle(edit others)
  others.sort_by(person => {
    generations_apart = ((births.get(person) else 0) - (births.get(truth) else 0)).abs() / 25
    (not holders.has(person), throne is not none and not rulers.has(person), generations_apart)
  })

  others.map(person => Answer.person(person))
}
