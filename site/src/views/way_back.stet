import ../book
import ../local_time { hour_and_minute }
import ../rules/way_back { timetable }
import ./taps { RollbackButtons }

pub view WayBack() {
  live steps = timetable(book.tally, book.closes_at)

  if @steps.is_empty() {
    <p class="aside">"There’s nothing to roll back."</p>
  } else if book.is_turning_back {
    <p class="aside">"Newest first, one at a time."</p>
  } else {
    <p class="aside">"If you have to turn back: newest first, one at a time."</p>
  }
  <ol class="contents way-back" tabindex="-1">
    for step in @steps key step.server.id {
      <li class.late={step.is_late(book.now)}>
        <p>
          "{step.server.plan.name} "
          <small class="aside">
            if step.began_at is some(since) {
              "running since {hour_and_minute(since)}"
            } else {
              "begin by {hour_and_minute(step.begin_by)}"
            }
            ", takes {step.minutes} min"
          </small>
        </p>
        <RollbackButtons server={step.server}/>
      </li>
    }
  </ol>
}
