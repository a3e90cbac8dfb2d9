// What surrounds every screen.
import icons { Icon }
import router
import widgets/dialog
import widgets/toasts
import widgets/tooltips
import ../desk
import ../editing
import ../salvage { Remnant }
import ../worlds
import ./character_form { CharacterForm }
import ./fact_form { FactForm }
import ./offer { Offer }

pub view Frame(children: view()) {
  <div class="shell">
    <header>
      <a class="brand" href="/"><Icon name={icons.crown}/>"Keeping the Canon Straight"</a>
      <nav>
        <a href="/" aria-current={marker_for([])}><Icon name={icons.network}/>"Chronicle"</a>
        <a href="/drill" aria-current={marker_for(["drill"])}><Icon name={icons.swords}/>"Drill"</a>
        <a href="/facts" aria-current={marker_for(["facts"])}>
          <Icon name={icons.scroll_text}/>"Facts"
        </a>
      </nav>
    </header>
    <main class="flow">
      for remnant in salvage.remnants key (remnant.area, remnant.name) {
        <Warning remnant={remnant}/>
      }
      children()
    </main>
    match editing.form {
      some(:fact(draft)) => <FactForm start={draft}/>
      some(:character(draft)) => <CharacterForm start={draft}/>
      none => {}
    }
    if worlds.offered is some(edition) { <Offer edition={edition}/> }
    <dialog.ConfirmDialog/>
    <toasts.ToastList/>
    <tooltips.Tooltips/>
  </div>
}

view Warning(remnant: Remnant) {
  <div class="alert warning" role="alert">
    <div class="stack">
      <span>
        "The canon that this browser had saved couldn’t be read, so this one is standing in for it. If you’ve downloaded yours, open it under Share. If not, what was saved may be your only copy."
      </span>
      <div class="row">
        <button on.click={salvage.download(remnant)}>
          <Icon name={icons.download}/>"Download what was saved"
        </button>
        <button class="ghost" on.click={salvage.dismiss(remnant)}>"Dismiss"</button>
      </div>
    </div>
  </div>
}

fn marker_for(segments: [Text]) -> Str? {
  if router.segments() == segments { "page" } else { none }
}
