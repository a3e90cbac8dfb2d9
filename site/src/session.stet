// The round that's being played. Each reply is saved as it's given, but the round itself isn't.
import ./desk
import ./rules/questions { Answer }
import ./rules/round { Round }

pub var round: Round? = none

// The canon can be edited in the middle of a question, here or in another tab.
pub live is_stale = @round?.current is some(attempt) and not attempt.still_stands(desk.evidence)

live topics = Set.of(desk.focus.keys())

// A change of focus ends the round, whether it's made here, in another tab or by a file.
task follow_focus {
  restart on @topics

  abandon()
}

// Starts a round, unless one is under way. If edits have left the focus nothing to ask, a question
// that was waiting for its answer is dropped.
pub fn begin() {
  if @round?.current is some(attempt)
      and not (desk.is_focus_barren and attempt.replies.is_empty()) {
    return
  }

  @round = Round(desk.evidence, desk.notebook, Clock.now(), Random.below(Int.max_value()))
}

pub fn reply(choice: Answer?) {
  if @is_stale { return }
  is_taken = if edit @round is some(playing) { playing.reply(choice) is not none } else { false }
  if is_taken and @round?.current is some(attempt) { desk.record(attempt) }
}

pub fn go_on() {
  if edit @round is some(playing) { playing.go_on(desk.evidence, desk.notebook, Clock.now()) }
}

pub fn abandon() { @round = none }
