// Reads a notebook, whichever version of the page saved it. Most fields that an earlier save lacks
// just take their defaults, and this has the rest.
import json { Json }
import ./family { Family, links_in }
import ./notebook { Notebook }
import ./questions { Ask, Finding }
import ./shown { Shown, joint_answers }

pub fn read_notebook(text: Str) -> Notebook? {
  // Only right answers are put on record afterward, so the filler is never given as an old answer.
  claim result is not some(opened) or has_no_filler(opened.shown)

  var notebook = try json.try_decode<Notebook>(text)
  is_before_shown = notebook.shown.is_empty() and not has_field_shown(text)
  notebook.bring_up_to_date(
    if is_before_shown { shown_by_progress(notebook) } else { without_filler(notebook.shown) }
  )
  notebook
}

spec fn has_no_filler(shown: Map<Ask, Shown>) -> Bool {
  every _, answers in shown { not answers.has(:unrecorded) }
}

data ShownInSave { shown: Map<Ask, Shown>? = none }

ShownInSave is Json

// A save may have replies and no answer that was shown, which isn't the same as having no record.
fn has_field_shown(text: Str) -> Bool { json.try_decode<ShownInSave>(text)?.shown is not none }

// Earlier versions of the page didn't save the answers that they showed. A question's facts still
// give its answer, unless it has been reset. Then it's only known that there was one.
fn shown_by_progress(notebook: Notebook) -> Map<Ask, Shown> {
  claim has_no_filler(result)

  family = Family(links_in(notebook.canon))
  var shown = Map.of(notebook.reopened.keys(), ask => (ask, Shown { has_unsaved: true }))
  for question, memory in notebook.questions {
    Finding { ask, answer } = notebook.finding_of(question) else continue
    edit answers = shown.get_or_insert(ask, Shown {})
    if memory is :revised(_) {
      if answers.lapsed.is_empty() { answers.has_unsaved = true }
    } else if ask is :relation(_, _)
        and not joint_answers(notebook.canon, family, ask).has(answer) {
      if not answers.lapsed.has(answer) { answers.lapsed.push(answer) }
    } else if not answers.current.has(answer) {
      answers.current.push(answer)
    }
  }

  shown
}

// Before there was `has_unsaved`, the choice :unrecorded was saved as such an answer. This gives
// just the records that have it, in today's form.
fn without_filler(shown: Map<Ask, Shown>) -> Map<Ask, Shown> {
  claim has_no_filler(result)
  claim every ask, answers in shown { result.has(ask) or not answers.has(:unrecorded) }

  var mended = shown.filter((_, it) => it.lapsed.has(:unrecorded) or it.current.has(:unrecorded))
  for _, edit answers in mended {
    answers.lapsed.retain(it => it != :unrecorded)
    answers.current.retain(it => it != :unrecorded)
    answers.has_unsaved = true
  }

  mended
}
