// The buttons that act on the world as a whole.
import icons { Icon }
import uploads
import widgets/dialog
import widgets/menus
import ../desk
import ../rules/canon { Canon }
import ../rules/invent { invent }
import ../rules/sample { sample_canon }
import ../rules/wording { advice }
import ../worlds

pub view WorldMenu() {
  var is_renaming = false

  <menus.Menu>
    view label() { <Icon name={icons.globe}/> "World" }
    <menus.MenuItem on.click={@is_renaming = true}>"Rename this world"</menus.MenuItem>
    <menus.MenuItem on.click={worlds.start_over(Canon("A new world"))}>
      "Start a blank world"
    </menus.MenuItem>
    <menus.MenuItem on.click={worlds.start_over(sample_canon())}>
      "Start with the Herons"
    </menus.MenuItem>
    <menus.MenuItem on.click={worlds.start_over(invent(Random.below(Int.max_value())))}>
      "Invent a dynasty"
    </menus.MenuItem>
  </menus.Menu>
  <menus.Popover popup_label="Share the canon">
    view label() { <Icon name={icons.arrow_left_right}/> "Share" }
    <Sharing/>
  </menus.Popover>
  if @is_renaming { <TitleForm on.close={@is_renaming = false}/> }
}

view Sharing() {
  fn open(files: [File]) {
    menus.close_popover()
    for file in files { worlds.open_edition(file) }
  }

  <div class="stack">
    <p>
      "The canon is kept in this browser. Send it to another editor as a file, or open theirs to review just what they’ve changed."
    </p>
    <button on.click={worlds.download()}><Icon name={icons.download}/>"Download the canon"</button>
    <uploads.FileButton accept=".json,application/json" multiple={false} on.files={open(value)}>
      <Icon name={icons.folder_open}/>"Open an edition"
    </uploads.FileButton>
  </div>
}

view TitleForm(on.close) {
  var title = desk.canon.title
  var problem: Text? = none

  fn save() {
    desk.retitle(@title) catch refusal {
      @problem = advice(refusal)
      return
    }

    on.close()
  }

  <dialog.Dialog aria-label="Rename this world" on.close={on.close()}>
    <form on.submit={save()}>
      <label>"The world’s name" <input autofocus value={edit @title}/></label>
      if @problem is some(message) { <p class="alert danger" role="alert">{message}</p> }
      <footer>
        <button type="button" on.click={on.close()}>"Cancel"</button>
        <button class="primary">"Save"</button>
      </footer>
    </form>
  </dialog.Dialog>
}
