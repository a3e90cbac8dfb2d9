// What surrounds every screen.
import icons { Icon }
import router
import widgets/tooltips

pub view Frame(children: view()) {
  <div class="shell">
    <header>
      <a class="brand" href="/"><Icon name={icons.crown}/>"Keeping the Canon Straight"</a>
      <nav>
        <a href="/" aria-current={marker_for([])}><Icon name={icons.network}/>"Chronicle"</a>
        <a href="/drill" aria-current={marker_for(["drill"])}><Icon name={icons.swords}/>"Drill"</a>
      </nav>
    </header>
    <main class="flow">children()</main>
    <tooltips.Tooltips/>
  </div>
}

fn marker_for(segments: [Text]) -> Str? {
  if router.segments() == segments { "page" } else { none }
}
