// A bar of how many facts have each status, which is also the key to the page's colors.
import ../desk
import ../rules/status { Status }

pub view Meter() {
  live counts = Status.all.map(status => (status, desk.statuses.count((_, it) => it == status)))

  <div class="meter">
    <div class="bar" aria-hidden="true">
      for (status, count) in @counts key status {
        if count > 0 {
          <span class={status.name} style.flex-grow={count}></span>
        }
      }
    </div>
    <ul class="key" aria-label="Facts by status">
      for (status, count) in @counts key status {
        <li class={status.name} class.none={count == 0}>"{status.label} " <b>"{count}"</b></li>
      }
    </ul>
  </div>
}
