import ./canon { Refusal }
import ./helpers { born, fact_at, problem_in, start, studied, study }

const world = studied().canon

fn Notebook.fact_standings(self, now: Moment = start) -> List<Standing> {
  @canon.facts.map((id, _) => @standing(id, now))
}

fn Notebook.question_standings(self) -> List<Standing> {
  @questions.map((_, memory) => standing(memory, start))
}

test "a revision resets the fact and the questions on it, and nothing else" {
  var notebook = studied()
  expect notebook.practised_on(fact_at(0)) == 2
  notebook.revise(fact_at(0), Fact { statement: born(1, 16) })
  expect notebook.fact_standings() == [:revised, :held, :held, :held]
  expect notebook.question_standings() == [:revised, :revised, :held]
}

test "a new source, a new name or a refused edit resets nothing" {
  var notebook = studied()
  notebook.revise(fact_at(0), Fact { statement: born(1, 15), source: "Book II" })
  notebook.change_character(PersonId(1), Character { name: "Maud" })
  expect notebook.revise(fact_at(0), Fact { statement: born(3, 20) }) fails Refusal.already_entered
  expect notebook.facts == studied().facts and notebook.questions == studied().questions
}

test "removing a character forgets only what rested on their facts" {
  var notebook = studied()
  notebook.remove_character(PersonId(1))
  expect notebook.facts.keys() == [fact_at(2), fact_at(3)]
  expect notebook.questions.keys() == [problem_in(world, :ruler, [3, 2]).question]
}

test "a weak fact takes two right answers to mend" {
  var notebook = studied()
  study(edit notebook, problem_in(world, :recall, [0]), false, start)
  expect notebook.fact_standings() == [:weak, :held, :held, :held]
  study(edit notebook, problem_in(world, :age, [0, 1]), true, start)
  expect notebook.standing(fact_at(0), start) == :weak
  study(edit notebook, problem_in(world, :ruler, [0, 2]), true, start)
  expect notebook.standing(fact_at(0), start) == :held
}

test "each review that's on time puts the next one further off" {
  var notebook = Notebook(world)
  var now = start
  for days in [1, 3, 7, 21, 60, 180, 180] {
    study(edit notebook, problem_in(world, :recall, [0]), true, now)
    now = now + 24h * days
    expect notebook.standing(fact_at(0), now - 1s) == :held
    expect notebook.standing(fact_at(0), now) == :due
  }
}

test "an answer about a fact that has since been revised doesn't count" {
  var notebook = studied()
  notebook.revise(fact_at(0), Fact { statement: born(1, 16) })
  before = copy notebook
  study(edit notebook, problem_in(world, :recall, [0]), each(true, false), start)
  expect notebook == before
}
