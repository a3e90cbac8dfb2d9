// The saves that couldn't be read. Each may be an editor's only copy, so it's offered until they
// dismiss it.
import browser
import page { StorageArea }
import storage
import ./desk

pub data Remnant { area: StorageArea, name: Text, text: Text }

pub var remnants: List<Remnant> = []

live other_tabs = storage.watch("notebook", on.outside_change: look())

task follow_saves {
  restart on desk.unreadable_areas

  look()
}

// A slot's next save moves an unreadable text to "notebook.unread", and numbers any later ones.
fn look() {
  @remnants = []
  for area in [StorageArea.unsent, :local] {
    for name in Storage.keys(area) {
      is_in_place = name == "notebook" and desk.unreadable_areas.has(area)
      if not is_in_place and not name.starts_with("notebook.unread") { continue }
      @remnants.push(Remnant { area, name, text: Storage.get(area, name) else continue })
    }
  }
}

pub fn download(remnant: Remnant) {
  Files.download(File([remnant.text], "unreadable-notebook.txt"))
}

// The last text to be dismissed stays in storage, in case that was a slip.
pub fn dismiss(remnant: Remnant) {
  // Another tab may have just saved a good notebook under this name.
  if Storage.get(remnant.area, remnant.name) == remnant.text {
    _ = Storage.set(remnant.area, remnant.name, none)
    _ = Storage.set(:unsent, "notebook.dismissed", remnant.text)
  }

  look()
}
