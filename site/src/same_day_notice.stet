// Says that a line already has surveys for a date.
import ../../src/same_day { Others }
import ../../src/survey { Day }
import ./words { ProgressBadge }

pub view SameDayNotice(others: Others) {
  live count = others.named.size + others.more

  if @count > 0 {
    <div class="alert warning same-day" role="status">
      <p>"This line has {@count.with_noun("other survey", "other surveys")} for this date."</p>
      <ul>
        for entry in others.named {
          <li>
            <a href="/surveys/{entry.id}"><bdi>{entry.volunteer}</bdi>"’s survey"</a>
            " " <ProgressBadge progress={entry.progress}/>
            " " <span class="unbroken">{words.meters(entry.length)}</span>
          </li>
        }
      </ul>
      if others.more > 0 {
        <p>"There {if others.more == 1 { "is" } else { "are" }} {others.more} more."</p>
      }
    </div>
  }
}

// For the date in a form, which doesn't wait for it.
pub view FormNotice(line_id: Str, day: Day, own_id: Text?) {
  live others = Server.same_day.for_date(line_id, day, own_id)

  if @others is some(others) { <SameDayNotice others={others}/> }
}
