// A list of evenings, and the pieces that show one.
import icons { Icon }
import locale
import time
import ../../src/evenings { Notice }
import ../../src/schedule { ListedEvening }
import ./sign_up_views { SignUpButton, outlook }

pub fn day_name(date: time.Date) -> Text {
  "{locale.date(date, :weekday)}, {locale.date(date, :month_and_day)}"
}

pub fn time_and_place(notice: Notice) -> Text {
  "{locale.time(notice.time)} · {notice.venue} · {notice.table_limit.with_noun("table", "tables")}"
}

pub view EveningList(evenings: List<ListedEvening>, label: Str) {
  <ul class="evenings" aria-label={label}>
    for listed in evenings {
      <li class.canceled={listed.status is :canceled}>
        <DateCard date={listed.notice.date}/>
        <div class="about">
          <a href="/evenings/{listed.id}">
            {day_name(listed.notice.date)}<Icon name={icons.chevron_right}/>
          </a>
          <small>{time_and_place(listed.notice)}</small>
          if listed.status is :open and listed.timing is not :over {
            <small>{outlook(listed)}</small>
          }
        </div>
        <EveningStatus listed={listed}/>
        <SignUpButton listed={listed}/>
      </li>
    }
  </ul>
}

// The date, drawn as a small playing card.
pub view DateCard(date: time.Date) {
  <div class="date-card" aria-hidden="true">
    <span>{locale.date(date, :short_month)}</span>
    <b>"{date.day}"</b>
  </div>
}

pub view EveningStatus(listed: ListedEvening) {
  live (text, tone) = status_of(listed)

  <span class="status {@tone}">{@text}</span>
}

// The first arm that matches wins.
fn status_of(listed: ListedEvening) -> (Text, Literal) {
  match (listed.status, listed.timing, listed.place) {
    (:canceled, _, _) => ("Canceled", "danger")
    (:open, :over, _) => ("Never seated", "warning")
    (:open, _, _) if listed.seating_was_taken_back => ("Needs a new seating", "warning")
    (:open, _, :signed_up) => ("You're signed up", "success")
    (:open, :coming, _) => ("Open for sign-ups", "muted")
    (:open, :under_way, _) => ("Not seated yet", "warning")
    (:seated, _, :no_show) => ("You didn't come", "danger")
    (:seated, :over, :at_table(number)) => ("You played at table {number}", "success")
    (:seated, :over, :waiting(_)) => ("You were on the waiting list", "warning")
    (:seated, :over, _) => ("Played", "muted")
    (:seated, _, :at_table(number)) => ("You're at table {number}", "success")
    (:seated, _, :waiting(number)) => ("You're no. {number} on the waiting list", "warning")
    (:seated, _, _) => ("Seating confirmed", "muted")
  }
}
