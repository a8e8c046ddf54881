// A list of evenings, and the pieces that show one.
import locale
import time
import ../../src/evenings { Notice }
import ../../src/schedule { ListedEvening }
import ./sign_up_views { SignUpButton, outlook }

pub fn day_name(date: time.Date) -> Text {
  "{locale.date(date, :weekday)}, {locale.date(date, :month_and_day)}"
}

pub fn time_and_place(notice: Notice) -> Text {
  "{locale.time(notice.time)} · {notice.venue} · {notice.table_limit.with_noun("table", "tables")}"
}

pub view EveningList(evenings: List<ListedEvening>, label: Str) {
  <ul class="evenings" aria-label={label}>
    for listed in evenings {
      <li class.canceled={listed.status is :canceled}>
        <DateCard date={listed.notice.date}/>
        <div class="about">
          <a href="/evenings/{listed.id}">{day_name(listed.notice.date)}</a>
          <small>{time_and_place(listed.notice)}</small>
          if listed.status is :open and listed.timing is not :over {
            <small>{outlook(listed)}</small>
          }
        </div>
        <StatusBadge listed={listed}/>
        <SignUpButton listed={listed}/>
      </li>
    }
  </ul>
}

// The date, drawn as a small playing card.
pub view DateCard(date: time.Date) {
  <div class="date-card" aria-hidden="true">
    <span>{locale.date(date, :short_month)}</span>
    <b>"{date.day}"</b>
  </div>
}

pub view StatusBadge(listed: ListedEvening) {
  match (listed.status, listed.timing) {
    (:canceled, _) => <span class="badge danger">"Canceled"</span>
    (:open, :coming) if listed.place is :signed_up => <span class="badge success">
      "You're signed up"
    </span>
    (:open, :coming) => <span class="badge">"Open for sign-ups"</span>
    (:seated, _) => <span class="badge">"Seated"</span>
    (:open, :under_way) => <span class="badge warning">"Not seated yet"</span>
    (:open, :over) => <span class="badge">"Not played"</span>
  }
}
