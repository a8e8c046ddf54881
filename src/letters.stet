// Mail about an evening. A job only says who to write to and why, and its text is made as it's
// sent, so a letter that's held up never gives a table that has since changed.
import error
import json { Json }
import smtp
import zone
import server/backend { Tx }
import server/jobs
import server/mail
import server/members { Member }
import ./league/evening { Evening, Notice }
import ./mail_settings
import ./mail_settings { Mailer }
import ./roles { Role }
import ./state { database, State }

// `lapsed_seating` is for secretaries, and the rest are for players.
type Topic =
  | own_place
  | lapsed_seating
  | lost_seat
  | taken_off(player_id: Text)
  | moved(old_time_and_place: Text)

data Letter { topic: Topic, evening_id: Text, account_id: Text }

Topic is Json { is_saved = true }
Letter is Json { is_saved = true }

data Letters {}

Letters is jobs.Queue {
  name = "letters"
  Value = Letter
}

// Tells each player who has signed up, and has an account, where they stand.
pub fn tell_players(db: State, edit tx: Tx, evening_id: Str, saved: Evening) {
  for player_id in saved.sign_ups { tell(db, edit tx, evening_id, player_id, :own_place) }
}

// Like `tell_players`, and also says what the time and place were before the evening moved.
pub fn tell_of_move(db: State, edit tx: Tx, evening_id: Str, before: Evening) {
  topic = Topic.moved(time_and_place(before.notice))
  for player_id in before.sign_ups { tell(db, edit tx, evening_id, player_id, topic) }
}

// Tells those who had a seat, and are still signed up, that the seating has been taken back.
pub fn tell_unseated(db: State, edit tx: Tx, evening_id: Str, reopened: Evening) {
  for player_id in reopened.sign_ups.filter(id => reopened.had_seat(id)) {
    tell(db, edit tx, evening_id, player_id, :lost_seat)
  }
}

// Tells a player which table they're at, now that they've been given someone's chair.
pub fn tell_stand_in(db: State, edit tx: Tx, evening_id: Str, player_id: Str) {
  tell(db, edit tx, evening_id, player_id, :own_place)
}

// Tells a player that they've been withdrawn, unless they did it themselves.
pub fn tell_taken_off(db: State, edit tx: Tx, evening_id: Str, player_id: Text) {
  if db.players.get(player_id)?.account_id == tx.user_id { return }
  tell(db, edit tx, evening_id, player_id, :taken_off(player_id))
}

fn tell(db: State, edit tx: Tx, evening_id: Str, player_id: Str, topic: Topic) {
  account_id = db.players.get(player_id)?.account_id else return
  Letters {}.add(edit tx, evening_id, Letter { topic, evening_id, account_id })
}

// Tells the secretaries, apart from the one who did it, that an evening needs a new seating.
pub fn tell_secretaries(edit tx: Tx, evening_id: Str) {
  for member in tx.members.list().items {
    if member.role < Role.secretary.rank() or member.id == tx.user_id { continue }
    Letters {}.add(edit tx, evening_id, Letter {
      topic: :lapsed_seating,
      evening_id,
      account_id: member.id,
    })
  }
}

pub fn are_unsent(tx: Tx, evening_id: Str) -> Bool { Letters {}.count_for(tx, evening_id) > 0 }

// Sends the letters until the server stops. account_mail logs what's wrong with the settings.
pub fn send_all() {
  (mailer, site_url) = (mail_settings.mailer(), mail_settings.site_url()) catch _ { return }

  // Each evening's letters go one at a time, so that an older one can't arrive after a newer one.
  options = jobs.Options { max_concurrent_per_owner: 1 }
  Letters {}.run_calls(
    database,
    :one_peer,
    job => send(mailer, site_url, job.value),
    options: options,
  )
}

// If this fails, it's called again later.
fn send(mailer: Mailer, site_url: Href, letter: Letter) {
  member = database.members().get(letter.account_id) else return
  db = database.state()
  saved = db.evenings.get(letter.evening_id) else return
  if member.disabled or saved.timing(Clock.now()) is :over { return }
  news = news_for(db, saved, letter.topic, member) else return

  address = smtp.Address.parse_international(member.name)
    else fail jobs.give_up(error.other("that isn't an email address"))
  link: Href = "{site_url}/evenings/{letter.evening_id}"
  message = smtp.Mail {
    sender: smtp.Mailbox { name: "Skat League", address: mailer.sender },
    to: [smtp.Mailbox { name: "", address }],
    subject: "Skat on {day_and_time(saved.notice)}",
    text: "{news}\n\n{directions(saved.notice, letter.topic)}\n{link}\n",
  }

  with mail.Transport = mailer.relay { jobs.require_sent(mail.try_send("", message)) }
}

fn day_and_time(notice: Notice) -> Text {
  zone.format("%A, %B %-d at %H:%M", notice.date.at(notice.time))
}

fn time_and_place(notice: Notice) -> Text { "{day_and_time(notice)}, {notice.venue}" }

fn directions(notice: Notice, topic: Topic) -> Text {
  now = time_and_place(notice)
  :moved(before) = topic else return now
  how = if before == now { "moved, and moved back" } else { "moved" }
  "This evening has {how}.\nBefore: {before}\nNow: {now}"
}

const no_longer_signed_up = "You're no longer signed up for this evening."

// Returns none if there's no longer anything to tell them.
fn news_for(db: State, saved: Evening, topic: Topic, reader: Member) -> Text? {
  // Whatever they were when it was queued, they may know of it now.
  claim if result is not none {
    match topic {
      :lapsed_seating => reader.role > 0
      :taken_off(id) => db.players.row(id)?.account_id == reader.id
      else => any id in saved.sign_ups { db.players.row(id)?.account_id == reader.id }
    }
  }

  // Someone who is off the evening is told just that, and someone who is back on it isn't.
  claim if topic is :taken_off(id) and result is some(news) {
    (news == no_longer_signed_up) == not saved.sign_ups.has(id)
  }

  if topic is :lapsed_seating {
    if saved.stage is not :open or reader.role < Role.secretary.rank() { return none }
    return "A player has given up their seat, so this evening needs a new seating."
  }

  (player_id, _) = try db.player_of(reader.id)
  if topic is :taken_off(taken_id) {
    if taken_id != player_id { return none }
    if not saved.sign_ups.has(player_id) { return no_longer_signed_up }
    // They've been signed up again, and still need telling, since their last mail may give a table.
  }

  if not saved.sign_ups.has(player_id) { return none }
  match saved.stage {
    :open if topic is (:lost_seat | :taken_off(_)) and saved.had_seat(player_id) =>
      "The tables are being redone. You're still signed up."
    :open => "You're signed up for this evening. Please note its time and place."
    :canceled => "This evening has been canceled."
    :seated(confirmed) if confirmed.table_of(player_id) is some(number) =>
      "You're at table {number}."
    :seated(confirmed) => "You're no. {try confirmed.place_in_line(player_id)} on the waiting list."
  }
}
