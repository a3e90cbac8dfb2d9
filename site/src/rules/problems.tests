import ./helpers { Sketch, all_problems, born, canon_of, died, fact_at, parent, reigned, sketched }

fn findings(statements: [Statement], position: Int) -> List<Finding> {
  problems_using(Evidence(canon_of(statements)), fact_at(position)).map(problem => problem.finding)
}

fn kinds(statements: [Statement], position: Int) -> List<Kind> {
  problems = problems_using(Evidence(canon_of(statements)), fact_at(position))
  problems.map(problem => problem.question.kind)
}

// The answers to how the two are related, whichever way round it's asked, with the lesser first.
fn kinships(statements: [Statement], a: Int, b: Int) -> Set<(Int, Int)> {
  var found = Set<(Int, Int)>()
  for position in 0..statements.size {
    for finding in findings(statements, position) {
      (:relation(x, y), :kin(kin)) = (finding.ask, finding.answer) else continue
      if [Int(x), Int(y)].sorted() == [a, b] {
        found.add((min(kin.up, kin.down), max(kin.up, kin.down)))
      }
    }
  }

  found
}

test "a birth is used in several kinds of question" {
  world = [born(1, 15), died(1, 60), reigned(2, 10, 30), reigned(1, 30, 60), born(3, 20)]
  expect kinds(world, 0) == [:recall, :age, :ruler, :age, :elder, :alive, :alive]
  expect kinds(world, 2) == [:recall, :ruler, :successor, :ruler]
}

test "the elder isn't always named first" {
  asks = findings([born(1, 10), born(2, 11), born(3, 12)], 0).map(finding => finding.ask)
  expect asks.has(:elder_of(PersonId(2), PersonId(1)))
  expect asks.has(:elder_of(PersonId(1), PersonId(3)))
}

test "a gap in the family tree leaves no question across it" {
  cousins = [parent(1, 2), parent(1, 3), parent(2, 4), parent(3, 5)]
  expect kinships(cousins, 4, 5) == Set.of([(2, 2)])
  expect kinships(cousins[1..], 4, 5).is_empty()
}

test "people who are related twice over are asked about by the closer tie" {
  world = [parent(1, 2), parent(1, 3), parent(2, 4), parent(3, 5), parent(6, 4), parent(6, 5)]
  expect kinships(world, 4, 5) == Set.of([(1, 1)])

  // While the closer tie is contradicted, neither can be called the closest.
  expect kinships(world + [born(6, 50), born(5, 40)], 4, 5).is_empty()
}

test "a contradicted fact is in no question" {
  world = [born(1, 15), born(1, 16), reigned(2, 10, 30)]
  expect kinds(world, 0) == [] and kinds(world, 1) == [] and kinds(world, 2) == [:recall]
}

test "a restored ruler isn't asked about as if there were one reign" {
  world = [born(1, 0), reigned(1, 10, 20), reigned(2, 20, 30), reigned(1, 30, 40)]
  expect kinds(world, 0) == [:recall]
  expect kinds(world, 1) == [:recall]
  expect kinds(world, 3) == [:recall, :successor]
}

test "in a year of three rulers, nobody is called the successor" {
  expect kinds([reigned(1, 10, 20), reigned(2, 20, 20), reigned(3, 20, 30)], 0) == [:recall]
}

test "a question is found from what it asks" (sketches: List<Sketch>) {
  evidence = Evidence(canon_of(sketches.first_items(10).map(sketched)))
  for problem in all_problems(evidence) {
    for reach in Reach.all {
      expect problems_asking(evidence, problem.finding.ask, reach).has(problem)
      expect problem_for(evidence, problem.question, reach) == problem
    }
  }
}

test "a question is found once from each of its facts" (sketches: List<Sketch>) {
  evidence = Evidence(canon_of(sketches.first_items(10).map(sketched)))
  for id, _ in evidence.sound {
    for problem in problems_using(evidence, id) {
      for other in problem.question.facts {
        expect problems_using(evidence, other).count(it => it.question == problem.question) == 1
      }
    }
  }
}
