// Shows what another edition of the canon would change, before it's adopted.
import widgets/dialog
import ../desk
import ../rules/adoption { Changes, adopt }
import ../rules/canon { Canon }
import ../rules/notebook { Notebook }
import ../worlds

pub view Offer(edition: Canon) {
  live changes = rehearse(desk.canon, edition)

  <dialog.AlertDialog aria-label="Adopt this edition?" on.close={worlds.answer_offer(false)}>
    <form on.submit={worlds.answer_offer(true)}>
      <h2>"Adopt this edition of “{edition.title}”?"</h2>
      <p>
        "It revises {@changes.revised.size.with_noun("fact", "facts")}, adds {@changes.added.size} "
        "and strikes {@changes.struck.size}. "
        "You keep your progress on the {@changes.kept} that it leaves alone."
      </p>
      <ul class="changes" tabindex="0" aria-label="Changes">
        for i, (before, after) in @changes.revised key i {
          <li class="revised"><del>{before}</del><ins>{after}</ins></li>
        }
        for i, words in @changes.struck key i { <li class="weak"><del>{words}</del></li> }
        for i, words in @changes.added key i { <li class="held"><ins>{words}</ins></li> }
      </ul>
      <footer>
        <button type="button" autofocus on.click={worlds.answer_offer(false)}>"Cancel"</button>
        <button class="primary">"Adopt it"</button>
      </footer>
    </form>
  </dialog.AlertDialog>
}

fn rehearse(canon: Canon, edition: Canon) -> Changes {
  var trial = Notebook(canon)
  adopt(edit trial, edition) catch _ { panic("an edition's names and facts are already checked") }
}
