// Mail about an evening. A job only says who to write to and why, and its text is made as it's
// sent, so a letter that's held up never gives a table that has since changed.
import error
import json { Json }
import smtp
import zone
import server/backend { Tx }
import server/jobs
import server/mail
import server/members { Member }
import ./league/evening { Evening, Notice }
import ./mail_settings
import ./mail_settings { Mailer }
import ./roles { Role }
import ./state { database, State }

// `lapsed_seating` is for secretaries, and the rest are for players.
type Topic =
  | own_place
  | lapsed_seating
  | lost_seat
  | taken_off(player_id: Text)
  | moved(old_time_and_place: Text)
  | unlinked

// If the account's last mail may give a table that this letter has to take back, `seated_link` is
// its record's `link_id`. The letter then goes even if the account has changed records since.
data Letter { topic: Topic, evening_id: Text, account_id: Text, seated_link: Text? = none }

Topic is Json { is_saved = true }
Letter is Json { is_saved = true }

data Letters {}

Letters is jobs.Queue {
  name = "letters"
  Value = Letter
}

// Tells each player who has signed up, and has an account, where they stand now that the evening
// has been seated, canceled or put back on.
pub fn tell_players(db: State, edit tx: Tx, evening_id: Str, before: Evening) {
  for player_id in before.sign_ups {
    tell(
      db,
      edit tx,
      evening_id,
      player_id,
      :own_place,
      takes_back_table: before.has_seat(player_id),
    )
  }
}

// Like `tell_players`, and also says what the time and place were before the evening moved.
pub fn tell_of_move(db: State, edit tx: Tx, evening_id: Str, before: Evening) {
  topic = Topic.moved(time_and_place(before.notice))
  for player_id in before.sign_ups { tell(db, edit tx, evening_id, player_id, topic) }
}

// Tells those who had a seat, and are still signed up, that the seating has been taken back.
pub fn tell_unseated(db: State, edit tx: Tx, evening_id: Str, reopened: Evening) {
  for player_id in reopened.sign_ups.filter(id => reopened.had_seat(id)) {
    tell(db, edit tx, evening_id, player_id, :lost_seat, takes_back_table: true)
  }
}

// Tells a player which table they're at, now that they've been given someone's chair.
pub fn tell_stand_in(db: State, edit tx: Tx, evening_id: Str, player_id: Str) {
  tell(db, edit tx, evening_id, player_id, :own_place)
}

// Tells a player that they've been withdrawn, unless they did it themselves.
pub fn tell_taken_off(db: State, edit tx: Tx, evening_id: Str, player_id: Text, before: Evening) {
  if db.players.get(player_id)?.account_id == tx.user_id { return }

  // They may have lost a seat earlier. If that letter is held up, this one takes its place.
  was_ever_seated = before.stage is :seated(_) or not before.earlier_tables.is_empty()
  tell(db, edit tx, evening_id, player_id, :taken_off(player_id), takes_back_table: was_ever_seated)
}

// Tells an account that's about to be unlinked that this player's seats aren't its own any more.
pub fn tell_unlinked(db: State, edit tx: Tx, player_id: Text) {
  for (evening_id, saved) in db.evenings_not_over(tx.now) {
    if saved.has_seat(player_id) {
      tell(db, edit tx, evening_id, player_id, :unlinked, takes_back_table: true)
    }
  }
}

// Tells an account that has taken over this player's record where they sit or wait.
pub fn tell_linked(db: State, edit tx: Tx, player_id: Text) {
  for (evening_id, saved) in db.evenings_not_over(tx.now) {
    if saved.stage is :seated(_) and saved.sign_ups.has(player_id) {
      tell(db, edit tx, evening_id, player_id, :own_place)
    }
  }
}

fn tell(
  db: State,
  edit tx: Tx,
  evening_id: Str,
  player_id: Str,
  topic: Topic,
  takes_back_table: Bool = false,
) {
  player = db.players.get(player_id) else return
  account_id = player.account_id else return
  seated_link = if takes_back_table { some(player.link_id) } else { none }
  Letters {}.add(edit tx, evening_id, Letter { topic, evening_id, account_id, seated_link })
}

// Tells the secretaries, apart from the one who did it, that an evening needs a new seating.
pub fn tell_secretaries(edit tx: Tx, evening_id: Str) {
  for member in tx.members.list().items {
    if member.role < Role.secretary.rank() or member.id == tx.user_id { continue }
    Letters {}.add(edit tx, evening_id, Letter {
      topic: :lapsed_seating,
      evening_id,
      account_id: member.id,
    })
  }
}

pub fn are_unsent(tx: Tx, evening_id: Str) -> Bool { Letters {}.count_for(tx, evening_id) > 0 }

// Sends the letters until the server stops. account_mail logs what's wrong with the settings.
pub fn send_all() {
  (mailer, site_url) = (mail_settings.mailer(), mail_settings.site_url()) catch _ { return }

  // Each evening's letters go one at a time, so that an older one can't arrive after a newer one.
  options = jobs.Options { max_concurrent_per_owner: 1 }
  Letters {}.run_calls(
    database,
    :one_peer,
    job => send(mailer, site_url, job.value),
    options: options,
  )
}

// If this fails, it's called again later.
fn send(mailer: Mailer, site_url: Href, letter: Letter) {
  member = database.members().get(letter.account_id) else return
  db = database.state()
  saved = db.evenings.get(letter.evening_id) else return
  if member.disabled or saved.timing(Clock.now()) is :over { return }
  news = news_for(db, saved, letter, member) else return

  address = smtp.Address.parse_international(member.name)
    else fail jobs.give_up(error.other("that isn't an email address"))
  link: Href = "{site_url}/evenings/{letter.evening_id}"
  message = smtp.Mail {
    sender: smtp.Mailbox { name: "Skat League", address: mailer.sender },
    to: [smtp.Mailbox { name: "", address }],
    subject: "Skat on {day_and_time(saved.notice)}",
    text: "{news}\n\n{directions(saved.notice, letter.topic)}\n{link}\n",
  }

  with mail.Transport = mailer.relay { jobs.require_sent(mail.try_send("", message)) }
}

fn day_and_time(notice: Notice) -> Text {
  zone.format("%A, %B %-d at %H:%M", notice.date.at(notice.time))
}

fn time_and_place(notice: Notice) -> Text { "{day_and_time(notice)}, {notice.venue}" }

fn directions(notice: Notice, topic: Topic) -> Text {
  now = time_and_place(notice)
  :moved(before) = topic else return now
  how = if before == now { "moved, and moved back" } else { "moved" }
  "This evening has {how}.\nBefore: {before}\nNow: {now}"
}

const no_longer_signed_up = "You're no longer signed up for this evening."

// Returns none if there's no longer anything to tell them.
fn news_for(db: State, saved: Evening, letter: Letter, reader: Member) -> Text? {
  spec own = db.player_of(reader.id)
  spec is_signed_up = own is some((id, _)) and saved.sign_ups.has(id)
  spec takes_back_old_table = letter.topic is :unlinked
    or (letter.seated_link is some(link) and own is some((_, it)) and it.link_id != link)

  // Whatever they were when it was queued, they may know of it now.
  claim if result is not none {
    match letter.topic {
      :lapsed_seating => reader.role > 0
      _ if takes_back_old_table => true
      :taken_off(id) => db.players.row(id)?.account_id == reader.id
      else => any id in saved.sign_ups { db.players.row(id)?.account_id == reader.id }
    }
  }

  // Someone who is off the evening is told just that, and someone who is on it isn't.
  claim if letter.topic is not :lapsed_seating and result is some(news) {
    (news == no_longer_signed_up) == not is_signed_up
  }

  // A change of record doesn't leave anyone who is off the evening thinking that they have a table.
  claim if letter.topic is not :lapsed_seating and takes_back_old_table and not is_signed_up {
    result is not none
  }

  topic = letter.topic
  if topic is :lapsed_seating {
    if saved.stage is not :open or reader.role < Role.secretary.rank() { return none }
    return "A player has given up their seat, so this evening needs a new seating."
  }

  (player_id, player) = db.player_of(reader.id) else {
    return if topic is :unlinked { no_longer_signed_up } else { none }
  }

  has_changed_records = letter.seated_link is some(link) and link != player.link_id
  if topic is :taken_off(id) and id != player_id and not has_changed_records { return none }
  if not saved.sign_ups.has(player_id) {
    is_news = has_changed_records or topic is (:taken_off(_) | :unlinked)
    return if is_news { no_longer_signed_up } else { none }
  }

  // Someone who is back on the evening still needs telling, since their last mail may give a table.
  match saved.stage {
    :open if topic is (:lost_seat | :taken_off(_)) and saved.had_seat(player_id) =>
      "The tables are being redone. You're still signed up."
    :open => "You're signed up for this evening. Please note its time and place."
    :canceled => "This evening has been canceled."
    :seated(confirmed) if confirmed.table_of(player_id) is some(number) =>
      "You're at table {number}."
    :seated(confirmed) => "You're no. {try confirmed.place_in_line(player_id)} on the waiting list."
  }
}
