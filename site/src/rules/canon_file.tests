import ./helpers { Sketch, canon_of, sketched }
import ./sample { sample_canon }

test "the sample reads back with its pronouns and sources" {
  written = write_canon(sample_canon())
  expect write_canon(read_canon(written)) == written
  expect written.contains("The Ferryman’s Tale") and written.contains(`"she"`)
}

test "any canon reads back as it was" (sketches: List<Sketch>) {
  canon = canon_of(sketches.first_items(10).map(sketched))
  expect read_canon(write_canon(canon)) == canon
}

test "a faulty file is refused, and the fault is named" {
  birth = `{"kind": "birth", "person": "Maud", "year": 5}`
  twice = `{"title": "T", "characters": [], "facts": [ALL]}`.replace("ALL", "{birth}, {birth}")
  expect read_canon(twice) fails Unreadable { reason: "Fact 2: The canon already says that." }
  expect read_canon(twice.replace(`"year"`, `"yaer"`)) fails Unreadable { .. }
  expect read_canon(each("", "[]", "Once upon a time")) fails Unreadable { .. }
}
