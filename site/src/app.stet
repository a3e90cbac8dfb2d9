// Keeping the Canon Straight. The rules are in rules/, the state is in the files beside this one,
// and each screen is in views/.
import ./views/chronicle
import ./views/drill
import ./views/frame { Frame }
import ./views/ledger

view Lost() at else in Frame {
  <title>"Not found"</title>
  <div class="empty">
    <h1>"This page isn’t in the canon"</h1>
    <a class="button" href="/">"Back to the chronicle"</a>
  </div>
}
