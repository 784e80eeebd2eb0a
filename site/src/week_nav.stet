// Links to the weeks on either side of the one that's shown.
import icons { Icon }
import time { Date }
import ../../share/calendar { Monday }

pub view WeekNav(path: Href, monday: Monday, today: Date) {
  <nav class="row week-nav" aria-label="Weeks">
    if monday != today.monday() {
      <a class="button ghost" href={path}>"Back to this week"</a>
    }
    if calendar.weeks_after(monday, -1) is some(previous) {
      <a class="button icon" href="{path}?week={previous}" aria-label="Previous week">
        <Icon name={icons.chevron_left}/>
      </a>
    }
    if calendar.weeks_after(monday, 1) is some(next)
        and not calendar.is_too_far_ahead(next, today) {
      <a class="button icon" href="{path}?week={next}" aria-label="Following week">
        <Icon name={icons.chevron_right}/>
      </a>
    }
  </nav>
}
