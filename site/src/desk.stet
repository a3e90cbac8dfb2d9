// The notebook, which is saved in the browser, and what the page derives from it.
import page { StorageArea }
import storage
import ./rules/adoption
import ./rules/attempt { Attempt }
import ./rules/canon { Canon, Refusal }
import ./rules/drafts { CharacterDraft, FactDraft }
import ./rules/evidence { Evidence }
import ./rules/facts { FactId, PersonId }
import ./rules/focus { Focus, scope_of }
import ./rules/notebook { Notebook }
import ./rules/sample { sample_canon }
import ./rules/saves { read_notebook }
import ./rules/status { statuses_of }

// Only the area :unsent outlasts a crash. Earlier versions of the page saved in :local, and what
// they left there stands in until the first save.
live earlier = storage.slot("notebook", Notebook(sample_canon()), from_text: read_notebook)
live store = storage.slot("notebook", @earlier.value, from_text: read_notebook, area: :unsent)

var now = Clock.now()

pub live notebook = @store.value

pub live unreadable_areas = StorageArea.all.filter(area => {
  (area == :unsent and @store.is_unreadable) or (area == :local and @earlier.is_unreadable)
})

pub live canon = @notebook.canon
pub live evidence = Evidence(@canon)
pub live statuses = statuses_of(@evidence, @notebook, @now)

pub live focus = @notebook.focus
pub live scope = scope_of(@evidence, @focus)
pub live is_focus_barren = not @scope.meets(@evidence.sound.keys())

// Facts come due while the page is left open.
task keep_time {
  loop {
    await sleep(1m)
    @now = Clock.now()
  }
}

pub fn record(attempt: Attempt) {
  moment = Clock.now()
  @now = moment
  @store.change(it => attempt.record_in(edit it, moment))
}

// `start` is what the form showed when it was opened.
pub fn save_fact(start: FactDraft, draft: FactDraft) -> FactId {
  @store.change(it => {
    if start.is_outdated(it.canon) { fail Refusal.outdated_form }
    draft.save(edit it)
  })
}

pub fn save_character(start: CharacterDraft, draft: CharacterDraft) -> PersonId {
  @store.change(it => {
    if start.is_outdated(it.canon) { fail Refusal.outdated_form }
    draft.save(edit it)
  })
}

pub fn strike(id: FactId) { @store.change(it => it.strike(id)) }

pub fn remove_character(person: PersonId) { @store.change(it => it.remove_character(person)) }

pub fn retitle(title: Str) { @store.change(it => it.retitle(title)) }

pub fn set_focus(picks: Focus) { @store.change(it => it.set_focus(picks)) }

pub fn adopt(edition: Canon) { @store.change(it => _ = adoption.adopt(edit it, edition)) }

pub fn start_over(world: Canon) { @store.change(it => adoption.start_over(edit it, world)) }
