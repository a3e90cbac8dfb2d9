// Draws reigns and lives along one axis. Each date is a dot in the color of its status.
import browser
import extra/zoomable/buttons
import ../layout/timeline { Date, Lifeline, Throne, Timeline, timeline_of }
import ../rules/canon { Canon }
import ../rules/facts { FactId, PersonId, Statement }
import ../rules/status { Status }
import ../rules/wording { sentence }

// Zooming stretches the years and leaves the letters as they are, so that labels gain room.
pub view ZoomableTimeline(
  canon: Canon,
  statements: Map<FactId, Statement>,
  statuses: Map<FactId, Status>,
  name: view(PersonId),
) {
  var zoom = 1
  var scrolled = 0.0

  live laid_out = timeline_of(statements, zoom: @zoom)

  // The year that's in the middle of the frame stays there.
  action zoom_by(factor: F64) {
    queue if running

    frame = document.element("div#years")
    half = F64(document.element("div#years .axis").client_width) / F64(2 * @zoom)
    middle = (frame.scroll_left + half) / F64(@zoom)
    @zoom = max(1, (F64(@zoom) * factor).to_int() else panic("a zoom is small"))
    await next_draw()
    frame.scroll_left = middle * F64(@zoom) - half
  }

  if @laid_out is some(timeline) {
    <div class="zooming">
      <buttons.Buttons
        can_zoom_in={timeline.can_zoom_in()}
        can_zoom_out={@zoom > 1}
        on.zoom={zoom_by(value)}
      />
    </div>
  }
  <div
    id="years"
    class="years-frame"
    class.zoomed={@zoom > 1}
    role="group"
    aria-label="Years"
    tabindex={if @zoom > 1 { 0 }}
    on.scroll={@scrolled = document.element("div#years").scroll_left}
  >
    <TimelineChart
      canon={canon}
      statements={statements}
      statuses={statuses}
      name={name}
      zoom={@zoom}
      scrolled={@scrolled}
    />
  </div>
}

// `name` draws the name at the start of a life's row. `marked` is a year to draw a line through.
// `scrolled` is how many pixels of the axis have passed behind the names.
pub view TimelineChart(
  canon: Canon,
  statements: Map<FactId, Statement>,
  statuses: Map<FactId, Status>,
  name: view(PersonId),
  marked: Int? = none,
  zoom: Int = 1,
  scrolled: F64 = 0.0,
) {
  live laid_out = timeline_of(statements, zoom: zoom)

  if @laid_out is some(timeline) {
    <div class="timeline" style.--zoom={zoom}>
      <div class="axis" aria-hidden="true" style.--scrolled="{scrolled}px">
        for year in timeline.ticks() {
          along = timeline.percent(year)
          <span style.left="{along}%" style.--along={along}>"{year}"</span>
        }
        if marked is some(year) { <i style.left="{timeline.percent(year)}%"></i> }
      </div>
      for throne in timeline.thrones {
        <div class="lane throne">
          <div class="title">{throne.realm}</div>
          <Reigns canon={canon} timeline={timeline} throne={throne} statuses={statuses}/>
        </div>
      }
      for life in timeline.lives {
        <div class="lane life" data-name={canon.name(life.person)}>
          <div class="title">name(life.person)</div>
          <Life timeline={timeline} life={life} statuses={statuses}/>
        </div>
      }
    </div>
  } else {
    <p class="empty">"Births, deaths and reigns will be drawn here."</p>
  }
}

view Reigns(canon: Canon, timeline: Timeline, throne: Throne, statuses: Map<FactId, Status>) {
  <div class="track">
    for (id, reign) in throne.reigns key id {
      (start, end) = timeline.bar(throne, reign)
      <span
        class="reign {statuses[id].name}"
        style.left="{start}%"
        style.right="{100.0 - end}%"
        data-tip={sentence(canon, :reigned(reign))}
      >
        <span>{canon.name(reign.ruler)}</span>
      </span>
    }
  </div>
}

// A life with a missing date fades out on that side, since nothing says how long it was.
view Life(timeline: Timeline, life: Lifeline, statuses: Map<FactId, Status>) {
  <div class="track">
    if life.birth is some(birth) and life.death is some(death) {
      <span
        class="years"
        style.left="{timeline.percent(birth.year)}%"
        style.right="{100.0 - timeline.percent(death.year)}%"
      ></span>
    }
    if life.birth is some(birth) {
      <Dot
        timeline={timeline}
        date={birth}
        status={statuses[birth.id]}
        class="birth"
        class.alone={life.death is none}
      />
    }
    if life.death is some(death) {
      <Dot
        timeline={timeline}
        date={death}
        status={statuses[death.id]}
        class="death"
        class.alone={life.birth is none}
      />
    }
  </div>
}

view Dot(timeline: Timeline, date: Date, status: Status, ...span) {
  <span style.left="{timeline.percent(date.year)}%" ...>
    <b class={status.name}></b>
    <small>"{date.year}"</small>
  </span>
}
