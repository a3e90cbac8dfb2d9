import ./evidence { Evidence }
import ./helpers { all_problems }
import ./sample { sample_canon }
import ./wording { label, prompt }

// Every question in the sample, by its words, with its answer and its reasoning.
fn answer_key() -> Map<Text, (Text, Text)> {
  evidence = Evidence(sample_canon())
  canon = evidence.canon
  problems = all_problems(evidence)
  Map.of(problems, problem => {
    (ask, answer) = (problem.finding.ask, problem.finding.answer)
    (prompt(canon, ask), (label(canon, ask, answer), reasoning(canon, problem) else ""))
  })
}

test "the sample's questions read well, and have the answers worked out by hand" {
  key = answer_key()
  expect key["In what year did Maud die?"] == ("303", "")
  expect key["When did Nyx rule Saltmere?"] == ("Since 352", "")
  expect key["Who ruled Saltmere when Bram was born?"] == ("Maud", "273 falls within Maud’s reign.")
  expect key["Who ruled Highfell when Isaut died?"].0 == "Bram"
  expect key["To what age did Aldric live?"] == ("About 59", "From 212 to 271 is 59 years.")
  expect key["At what age did Isaut come to rule Saltmere?"].0 == "About 40"
  expect key["Who was born first, Tancred or Maud?"]
    == ("Tancred", "Tancred is the elder, by 4 years.")
  expect key["Who came to rule Saltmere in the year that Edric’s reign ended?"]
    == ("Isaut", "Isaut’s reign began in 309, the year that the other ended.")
  expect key["Was Aldric alive when Bram was born?"]
    == ("No, already dead", "Bram was born 2 years after Aldric died.")
  expect key["Was Aldric alive when Isaut was born?"] == ("Yes", "269 falls within Aldric’s life.")
  expect key["Was Perrin alive when Ysolde died?"]
    == ("No, not yet born", "Ysolde died 6 years before Perrin was born.")
}

test "the sample's relatives are rightly named, whichever way round they're asked" {
  key = answer_key()
  for (a, b, a_to_b, b_to_a) in [
    ("Aldric", "Perrin", "Great-grandfather", "Great-grandson"),
    ("Ysolde", "Odile", "Grandmother", "Granddaughter"),
    ("Maud", "Corvin", "Sister", "Brother"),
    ("Maud", "Bram", "Aunt", "Nephew"),
    ("Corvin", "Tamsin", "Great-uncle", "Great-niece"),
    ("Wren", "Edric", "Parent’s sibling", "Nephew"),
    ("Edric", "Odile", "First cousin", "First cousin"),
    ("Bram", "Perrin", "First cousin once removed", "First cousin once removed"),
    ("Hale", "Tamsin", "Second cousin", "Second cousin"),
  ] {
    asked = [key.get("What is {a} to {b}?")?.0, key.get("What is {b} to {a}?")?.0]
    expect asked == [some(a_to_b), none] or asked == [none, some(b_to_a)]
  }

  direct = key.get("What is Aldric to Perrin?") else key["What is Perrin to Aldric?"]
  expect direct.1.starts_with("They’re 3 generations apart")
  expect key["What is Bram to Maud?"].1
    == "Bram is Ysolde’s grandson, and Maud is Ysolde’s daughter. So Bram is Maud’s nephew."
}

test "the sample asks nothing that's contradicted, missing or on the cusp of two reigns" {
  key = answer_key()
  expect key.has("In what year was Maud born?") and not key.has("In what year was Wren born?")
  expect not key.has("To what age did Hale live?")
  expect not key.has("Who ruled Highfell when Maud was born?")
  expect not key.has("Who ruled Saltmere when Maud died?")
  expect not key.has("What is Liora to Edric?") and not key.has("What is Edric to Liora?")
}
