// The notebook, which is saved in the browser, and what the page derives from it.
import storage
import ./rules/attempt { Reply }
import ./rules/evidence { Evidence }
import ./rules/notebook { Notebook }
import ./rules/sample { sample_canon }
import ./rules/status { statuses_of }

live store = storage.slot("notebook", Notebook(sample_canon()))

var now = Clock.now()

pub live notebook = @store.value
pub live canon = @notebook.canon
pub live evidence = Evidence(@canon)
pub live statuses = statuses_of(@evidence, @notebook, @now)

// Facts come due while the page is left open.
task keep_time {
  loop {
    await sleep(1m)
    @now = Clock.now()
  }
}

pub fn record(reply: Reply) {
  moment = Clock.now()
  @now = moment
  @store.change(it => it.record(reply.card.problem, reply.is_right(), moment))
}
