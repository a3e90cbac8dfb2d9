// The steps that change the whole canon at once. Each asks before anything is lost.
import browser
import widgets/dialog
import widgets/toasts
import ./desk
import ./rules/canon { Canon }
import ./rules/canon_file { Unreadable, read_canon, write_canon }
import ./session

// An edition that has been opened, and is waiting to be adopted or turned down.
pub var offered: Canon? = none

pub fn download() {
  Files.download(File([write_canon(desk.canon)], "{desk.canon.title}.json"))
}

pub action start_over(world: Canon) {
  skip if running

  detail = "This erases “{desk.canon.title}” and your progress on it. To keep the canon, download it first."
  is_wanted = desk.canon.characters.is_empty()
    or await dialog.confirm(
      "Replace this world?",
      detail: detail,
      accept: "Replace it",
      is_destructive: true,
    )
  if not is_wanted { return }
  desk.start_over(world)
  session.abandon()
}

pub action open_edition(file: File) {
  queue if running

  text = await Files.read_text(file) else ""
  edition = read_canon(text) catch Unreadable(error) {
    wanted = "Choose a canon file, which is the .json file that “Download the canon” saves."
    message = "{wanted} That file couldn’t be read as a canon. {error.reason}"
    toasts.show(message, kind: :error, duration: 0s)
    return
  }

  @offered = edition
}

pub fn answer_offer(is_accepted: Bool) {
  if @offered.take() is some(edition) and is_accepted { desk.adopt(edition) }
}
