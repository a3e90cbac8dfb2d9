// Draws reigns and lives along one axis. Each date is a dot in the color of its status.
import ../layout/timeline { Date, Lifeline, Throne, Timeline, timeline_of }
import ../rules/canon { Canon }
import ../rules/facts { FactId, PersonId, Statement }
import ../rules/status { Status }
import ../rules/wording { sentence }

// `name` draws the name at the start of a life's row. `marked` is a year to draw a line through.
pub view TimelineChart(
  canon: Canon,
  statements: Map<FactId, Statement>,
  statuses: Map<FactId, Status>,
  name: view(PersonId),
  marked: Int? = none,
) {
  live laid_out = timeline_of(statements)

  if @laid_out is some(timeline) {
    <div class="timeline">
      <div class="axis" aria-hidden="true">
        for year in timeline.ticks() {
          <span style.left="{timeline.percent(year)}%">"{year}"</span>
        }
        if marked is some(year) { <i style.left="{timeline.percent(year)}%"></i> }
      </div>
      for throne in timeline.thrones {
        <div class="lane throne">
          <div class="title">{throne.realm}</div>
          <Reigns canon={canon} timeline={timeline} throne={throne} statuses={statuses}/>
        </div>
      }
      for life in timeline.lives {
        <div class="lane life" data-name={canon.name(life.person)}>
          <div class="title">name(life.person)</div>
          <Life timeline={timeline} life={life} statuses={statuses}/>
        </div>
      }
    </div>
  } else {
    <p class="empty">"Births, deaths and reigns will be drawn here."</p>
  }
}

view Reigns(canon: Canon, timeline: Timeline, throne: Throne, statuses: Map<FactId, Status>) {
  <div class="track">
    for (id, reign) in throne.reigns key id {
      <span
        class="reign {statuses[id].name}"
        style.left="{timeline.percent(reign.from)}%"
        style.right="{100.0 - timeline.percent(reign.end())}%"
        data-tip={sentence(canon, :reigned(reign))}
      >
        {canon.name(reign.ruler)}
      </span>
    }
  </div>
}

// A life with a missing date fades out on that side, since nothing says how long it was.
view Life(timeline: Timeline, life: Lifeline, statuses: Map<FactId, Status>) {
  <div class="track">
    if life.birth is some(birth) and life.death is some(death) {
      <span
        class="years"
        style.left="{timeline.percent(birth.year)}%"
        style.right="{100.0 - timeline.percent(death.year)}%"
      ></span>
    }
    if life.birth is some(birth) {
      <Dot
        timeline={timeline}
        date={birth}
        status={statuses[birth.id]}
        class="birth"
        class.alone={life.death is none}
      />
    }
    if life.death is some(death) {
      <Dot
        timeline={timeline}
        date={death}
        status={statuses[death.id]}
        class="death"
        class.alone={life.birth is none}
      />
    }
  </div>
}

view Dot(timeline: Timeline, date: Date, status: Status, ...span) {
  <span style.left="{timeline.percent(date.year)}%" ...>
    <b class={status.name}></b>
    <small>"{date.year}"</small>
  </span>
}
