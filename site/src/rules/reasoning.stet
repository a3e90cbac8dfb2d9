// The last step of a chain: how its facts add up to the answer, in words.
import ./canon { Canon }
import ./facts { PersonId, Statement }
import ./problems { Problem }
import ./questions { Event, Kinship, Life }
import ./wording { happened, kin_term }

// A bare fact needs no reasoning, and gives none.
pub fn reasoning(canon: Canon, problem: Problem) -> Text? {
  chain = problem.chain
  match (problem.finding.ask, problem.finding.answer) {
    (:relation(a, b), :kin(kinship)) => relation(canon, a, b, kinship, chain)
    (:ruler_at(_, _), :person(ruler)) =>
      "{year(chain[0])} falls within {canon.name(ruler)}’s reign."
    (:age_at_death(_) | :age_at_crowning(_, _), :age(age)) => {
      "From {year(chain[0])} to {year(chain[1])} is {age.with_noun("year", "years")}."
    }
    (:elder_of(_, _), :person(elder)) => {
      gap = (year(chain[0]) - year(chain[1])).abs()
      "{canon.name(elder)} is the elder, by {gap.with_noun("year", "years")}."
    }
    (:elder_of(_, _), _) => "Both were born in {year(chain[0])}."
    (:alive_at(person, event), :life(life)) => lifetime(canon, person, event, life, chain)
    (:successor_of(_, _), :person(heir)) => {
      "{canon.name(heir)}’s reign began in {year(chain[1])}, the year that the other ended."
    }
    else => none
  }
}

fn year(statement: Statement) -> Int { statement.year() else panic("a link has no year") }

fn relation(canon: Canon, a: PersonId, b: PersonId, kinship: Kinship, chain: [Statement]) -> Text {
  (first, second) = (canon.name(a), canon.name(b))
  conclusion = "{first} is {second}’s {kin_term(kinship, canon.characters[a].pronouns)}."
  if kinship.up == 0 or kinship.down == 0 {
    return "They’re {chain.size.with_noun("generation", "generations")} apart, so {conclusion}"
  }

  ancestor = canon.name(chain[kinship.up].people()[0])
  "{first} is {ancestor}’s {descent(canon, a, kinship.up)}, and {second} is {ancestor}’s "
    + "{descent(canon, b, kinship.down)}. So {conclusion}"
}

fn descent(canon: Canon, person: PersonId, generations: Int) -> Text {
  kin_term(Kinship { up: generations, down: 0 }, canon.characters[person].pronouns)
}

fn lifetime(canon: Canon, person: PersonId, event: Event, life: Life, chain: [Statement]) -> Text {
  then = year(chain[chain.size - 1])
  gap = (year(chain[0]) - then).abs().with_noun("year", "years")
  match life {
    :unborn => "{happened(canon, event)} {gap} before {canon.name(person)} was born."
    :living => "{then} falls within {canon.name(person)}’s life."
    :dead => "{happened(canon, event)} {gap} after {canon.name(person)} died."
  }
}
