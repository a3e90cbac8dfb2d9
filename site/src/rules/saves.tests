import random
import ./cards { deal }
import ./evidence { Evidence }
import ./helpers {
  all_known, all_problems, all_shown, born, canon_of, card_in, fact_at, opened, parent, picks_of,
  problem_in, restate, saved_before, start, state, studied, study,
}
import ./lessons { review }

test "a notebook reads back as it was saved" {
  expect json.try_decode<Notebook>(json.encode(studied())) == studied()

  var revised = studied()
  restate(edit revised, 0, born(1, 35))
  expect revised.reopened.size == 2 and json.try_decode<Notebook>(json.encode(revised)) == revised
}

test "a notebook that was saved with no list of reopened questions is still read" {
  expect opened(saved_before(:reopened, studied())) == studied()
}

test "a focus is saved, and a notebook from before there were any has none" {
  var focused = studied()
  focused.set_focus(picks_of(focused.canon, ["Orn", "P1"]))
  expect focused.focus.size == 2 and opened(json.encode(focused)) == focused
  expect opened(saved_before(:focus, focused)) == studied()
}

test "a saved notebook isn't read if it would reuse an id, or names an unknown character" {
  saved = json.encode(studied())
  damaged =
    each(saved.replace(`"next_id":15`, `"next_id":14`), saved.replace(`"ruler":2`, `"ruler":99`))
  expect damaged != saved and json.try_decode<Notebook>(damaged) is none
}

test "progress from an earlier save is reviewed, whether its answer changed before or after" {
  var notebook =
    all_known(canon_of([parent(1, 2), parent(1, 3), parent(2, 4), parent(3, 5), parent(6, 4)]))
  study(
    edit notebook,
    problem_in(notebook.canon, :kinship(2), [3, 1, 0, 2]),
    each(true, false),
    start,
  )
  is_changed_before = each(true, false)
  if is_changed_before { state(edit notebook, parent(6, 5)) }
  notebook = opened(saved_before(:shown, notebook))
  if not is_changed_before {
    expect review(edit notebook) == []
    state(edit notebook, parent(6, 5))
  }

  expect review(edit notebook) == ["Sibling"]

  // Such a save now has progress on both kinships.
  notebook = opened(saved_before(:shown, notebook))
  expect review(edit notebook) == []
  notebook.strike(fact_at(5))
  expect review(edit notebook) == ["First cousin"]
}

test "a question that an earlier save had reset is still reviewed once its fact is replaced" {
  var notebook = all_known(canon_of([born(1, 240)]))
  restate(edit notebook, 0, born(1, 250))
  notebook = opened(saved_before(:shown, notebook))
  notebook.strike(fact_at(0))
  state(edit notebook, born(1, 250))
  expect review(edit notebook) == ["250"]
}

test "an answer that an earlier save didn't record isn't made up" {
  var notebook = all_shown(canon_of([parent(1, 3)]))
  restate(edit notebook, 0, parent(2, 3))
  notebook = opened(saved_before(:shown, notebook))
  card = card_in(notebook, :recall, [0])
  expect notebook.is_revision(card.problem.finding, Evidence(notebook.canon).family)
  expect card == card_in(Notebook(notebook.canon), :recall, [0])
}

test "in an earlier save, a parent who stood beside the one that was shown may replace them" {
  var notebook = Notebook(canon_of([parent(1, 3), parent(2, 3)]))
  study(edit notebook, problem_in(notebook.canon, :recall, [0]), true, start)
  (save, revisions): (Text, List<Text>) =
    each((json.encode(notebook), []), (saved_before(:beside, notebook), ["P2"]))
  notebook = opened(save)
  notebook.strike(fact_at(0))
  expect review(edit notebook) == revisions
}

// The page itself wrote this. Ann's birth was shown as 240 and revised to 231, by a version that
// saved no answers. A later one showed her as Cai's parent, beside Bor, and she was made Dun's.
const real_save: Str = embed "earlier_save.json"

test "a real save's unsaved answer is owed until another is shown, and is no old answer" {
  var notebook = opened(real_save), rng = random.new(1)
  notebook.strike_all(notebook.canon.facts.keys())
  state(edit notebook, born(1, 231))
  notebook = opened(json.encode(notebook))
  evidence = Evidence(notebook.canon)
  expect deal(evidence, notebook, all_problems(evidence)[0], edit rng).old_answer is none
  expect review(edit notebook) == ["231"]
  expect review(edit notebook) == []
}

test "a real save's reopened parent leads to the other only if the answer wasn't saved" {
  without_answers = saved_before(:shown, json.decode<Notebook>(real_save))
  (save, is_asked) = each((Text(real_save), false), (without_answers, true))
  var notebook = opened(save)
  revisions = review(edit notebook)
  expect revisions.has("231") and revisions.has("Ann") and revisions.has("Bor") == is_asked
}
