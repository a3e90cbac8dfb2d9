// What it means for an answer to follow from some facts: it's true in every history in which they
// are. This is only for proofs, and shares no code with deduce.stet, which it judges.
import ./facts { PersonId, Reign, Statement }
import ./questions { Event, Finding, Kinship }

// One way that the world might really have gone, with all that no editor has written down.
pub data History {
  births: Map<PersonId, Int>,
  deaths: Map<PersonId, Int>,
  parents: Set<(PersonId, PersonId)>,
  reigns: List<Reign>,
}

pub spec fn holds(history: History, statement: Statement) -> Bool {
  match statement {
    :born(person, year) => history.births.get(person) == some(Int(year))
    :died(person, year) => history.deaths.get(person) == some(Int(year))
    :parent(parent, child) => history.parents.has((parent, child))
    :reigned(reign) => history.reigns.has(reign)
  }
}

spec fn year_of(history: History, event: Event) -> Int? {
  match event {
    :birth(person) => history.births.get(person)
    :death(person) => history.deaths.get(person)
  }
}

// The path climbs to an ancestor and then descends, and meets nobody twice.
pub spec fn is_family_path(history: History, path: [PersonId], kinship: Kinship) -> Bool {
  kinship.up >= 0
    and kinship.down >= 0
    and path.size == kinship.up + kinship.down + 1
    and (every i in 1..path.size {
      history.parents.has(
        if i <= kinship.up { (path[i], path[i - 1]) } else { (path[i - 1], path[i]) }
      )
    })
    and every i in 0..path.size {
      every j in 0..i { path[i] != path[j] }
    }
}

pub spec fn are_kin(history: History, a: PersonId, b: PersonId, kinship: Kinship) -> Bool {
  any path: List<PersonId> {
    is_family_path(history, path, kinship) and path.first() == a and path.last() == b
  }
}

pub spec fn is_true(history: History, finding: Finding) -> Bool {
  (births, deaths, reigns) = (history.births, history.deaths, history.reigns)
  match (finding.ask, finding.answer) {
    (:year_of(event), :year(year)) => year_of(history, event) == year
    (:parent_of(child), :person(parent)) => history.parents.has((parent, child))
    (:reign_of(ruler, realm), :span(from, until)) => any reign in reigns {
      reign.ruler == ruler
        and reign.realm == realm
        and reign.from == from
        and reign.until.map(year => Int(year)) == until
    }
    (:relation(a, b), :kin(kinship)) => are_kin(history, a, b, kinship)
    // The ruler held the throne for the whole of that year, so the day doesn't matter.
    (:ruler_at(event, realm), :person(ruler)) => year_of(history, event) is some(year)
      and any reign in reigns {
        reign.ruler == ruler
          and reign.realm == realm
          and reign.from < year
          and (reign.until is not some(until) or year < until)
      }
    (:age_at_death(person), :age(age)) =>
      births.has(person) and deaths.get(person) == births[person] + age
    (:age_at_crowning(ruler, realm), :age(age)) => births.has(ruler) and any reign in reigns {
      reign.ruler == ruler and reign.realm == realm and reign.from == births[ruler] + age
    }
    (:elder_of(a, b), answer) => births.get(a) is some(first)
      and births.get(b) is some(second)
      and match answer {
        :person(elder) => (elder == a and first < second) or (elder == b and second < first)
        :same_year => first == second
        else => false
      }
    (:alive_at(person, event), :life(life)) => year_of(history, event) is some(year)
      and match life {
        :unborn => births.has(person) and year < births[person]
        :living =>
          births.has(person) and deaths.has(person) and births[person] < year < deaths[person]
        :dead => deaths.has(person) and deaths[person] < year
      }
    (:successor_of(ruler, realm), :person(heir)) => any before in reigns {
      before.ruler == ruler and before.realm == realm and any after in reigns {
        after.ruler == heir and after.realm == realm and before.until == after.from
      }
    }
    else => false
  }
}
