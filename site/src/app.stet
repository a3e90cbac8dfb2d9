// Keeping the Canon Straight. The rules are in rules/, the state is in the files beside this one,
// and each screen is in views/.
import widgets/dialog
import ./desk
import ./views/chronicle
import ./views/drill
import ./views/frame { Frame }
import ./views/ledger

// Striking a fact or removing a character takes progress with it, and can't be undone.
claim before desk.strike(_) { dialog.confirm returned true }
claim before desk.remove_character(_) { dialog.confirm returned true }

view Lost() at else in Frame {
  <title>"Not found"</title>
  <div class="empty">
    <h1>"This page isn’t in the canon"</h1>
    <a class="button" href="/">"Back to the chronicle"</a>
  </div>
}
