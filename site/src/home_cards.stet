// The two things that a member most wants to know: their next table, and what they have left to
// play.
import locale
import ../../src/schedule { ListedEvening }
import ../../src/standings { MySeason }
import ./evening_list { day_name }
import ./progress { ProgressBar }
import ./ranking_table { place_and_total }

pub view NextEveningCard(next: ListedEvening?) {
  <div class="next" role="group" aria-label="Your next evening">
    <p class="eyebrow">"Your next evening"</p>
    if next is some(listed) {
      (headline, detail) = describe(listed)
      <p class="headline">{headline}</p>
      <p class="detail">{detail}</p>
      <a href="/evenings/{listed.id}">
        "{day_name(listed.notice.date)} · {locale.time(listed.notice.time)} · {listed.notice.venue}"
      </a>
    } else {
      <p class="headline">"None yet"</p>
      <p class="detail">"Sign up for an evening, and your table will show here."</p>
    }
  </div>
}

fn describe(listed: ListedEvening) -> (Text, Text) {
  match listed.place {
    :at_table(number) => ("Table {number}", "With {locale.list(listed.opponents)}")
    :waiting(number) => (
      "No. {number} on the waiting list",
      "If a seat comes free, it goes to the first on the list.",
    )
    _ if listed.seating_was_taken_back =>
      ("You're signed up", "The seating is being redone, so your table may change.")
    else => ("You're signed up", "Your table will show here once the seating is confirmed.")
  }
}

pub view MySeasonCard(season: MySeason) {
  live standing = season.standing

  <div class="card season" role="group" aria-label="Your season">
    <p class="eyebrow">{season.name}</p>
    <p class="headline">
      if @standing.still_to_play == 0 {
        "All required evenings played"
      } else {
        "{@standing.still_to_play.with_noun("evening", "evenings")} still to play"
      }
    </p>
    <ProgressBar standing={@standing} required={season.required}/>
    <p class="detail">
      "{@standing.played} of {season.required} played · {@standing.booked} booked · {@standing.owed} owed"
    </p>
    <a href="/season">
      if season.ranked is some(row) {
        {place_and_total(row)}
      } else {
        "No place in the ranking yet"
      }
    </a>
    if @standing.owed > season.evenings_open {
      <p class="warning">
        "You owe more evenings than are open for sign-ups so far, which is {season.evenings_open}."
      </p>
    }
  </div>
}
