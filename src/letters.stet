// Mail about an evening. A job only says who to write to and why, and its text is made as it's
// sent, so a letter that's held up never gives a table that has since changed.
//
// A letter is dropped if its account or its evening has been deleted, or if `is_due` says so.
import error
import json { Json }
import smtp
import zone
import server/backend { Tx }
import server/jobs
import server/mail
import server/members { Member }
import ./league/evening { Evening, Notice }
import ./mail_settings
import ./mail_settings { Mailer }
import ./roles { Role }
import ./state { database, Player, State }

// Why a letter was queued. `lapsed_seating` is for secretaries, and the rest are for players.
type Topic =
  | own_place
  | lapsed_seating
  | lost_seat
  | taken_off(player_id: Text)
  | moved(old_time_and_place: Text)
  | unlinked

// If this letter takes back a table that the account's last mail may give, `takes_back_table_of`
// is the `link_id` of the record that had that table.
data Letter { topic: Topic, evening_id: Text, account_id: Text, takes_back_table_of: Text? = none }

Topic is Json { is_saved = true }

Letter is Json {
  is_saved = true
  takes_back_table_of as "seated_link"
}

data Letters {}

Letters is jobs.Queue {
  name = "letters"
  Value = Letter
}

// In each of these, `before` is the evening as it was before the change.

// Tells each player who has signed up, and has an account, where they stand now that the evening
// has been seated, canceled or put back on.
pub fn tell_players(db: State, edit tx: Tx, evening_id: Str, before: Evening) {
  for player_id in before.sign_ups { tell(db, edit tx, evening_id, player_id, :own_place, before) }
}

// Like `tell_players`, and also says what the time and place were before the evening moved.
pub fn tell_of_move(db: State, edit tx: Tx, evening_id: Str, before: Evening) {
  topic = Topic.moved(time_and_place(before.notice))
  for player_id in before.sign_ups { tell(db, edit tx, evening_id, player_id, topic, before) }
}

// Tells those who had a seat, and are still signed up, that the seating has been taken back.
pub fn tell_unseated(db: State, edit tx: Tx, evening_id: Str, before: Evening, after: Evening) {
  for player_id in after.sign_ups.filter(id => before.has_seat(id)) {
    tell(db, edit tx, evening_id, player_id, :lost_seat, before)
  }
}

// Tells a player which table they're at, now that they've been given someone's chair.
pub fn tell_stand_in(db: State, edit tx: Tx, evening_id: Str, player_id: Text, before: Evening) {
  tell(db, edit tx, evening_id, player_id, :own_place, before)
}

// Tells a player that they've been withdrawn, unless they did it themselves.
pub fn tell_taken_off(db: State, edit tx: Tx, evening_id: Str, player_id: Text, before: Evening) {
  if db.players.get(player_id)?.account_id == tx.user_id { return }
  tell(db, edit tx, evening_id, player_id, :taken_off(player_id), before)
}

// Tells an account that's about to be unlinked that this player's seats aren't its own any more.
pub fn tell_unlinked(db: State, edit tx: Tx, player_id: Text) {
  for (evening_id, saved) in db.evenings_not_over(tx.now) {
    if saved.has_seat(player_id) { tell(db, edit tx, evening_id, player_id, :unlinked, saved) }
  }
}

// Tells an account that has taken over this player's record where they sit or wait.
pub fn tell_linked(db: State, edit tx: Tx, player_id: Text) {
  for (evening_id, saved) in db.evenings_not_over(tx.now) {
    if saved.stage is :seated(_) and saved.sign_ups.has(player_id) {
      tell(db, edit tx, evening_id, player_id, :own_place, before: none)
    }
  }
}

// Queues a letter if the player has an account. `before` is none if it has only just become theirs.
fn tell(
  db: State,
  edit tx: Tx,
  evening_id: Str,
  player_id: Text,
  topic: Topic,
  before: read Evening?,
) {
  player = db.players.get(player_id) else return
  account_id = player.account_id else return
  takes_back = before is some(was) and takes_back_table(topic, was, player_id)
  takes_back_table_of = if takes_back { some(player.link_id) } else { none }
  Letters {}.add(edit tx, evening_id, Letter { topic, evening_id, account_id, takes_back_table_of })
}

// Whether the player's last mail may give a table that a letter on this topic has to take back.
fn takes_back_table(topic: Topic, before: Evening, player_id: Text) -> Bool {
  match topic {
    :own_place | :lost_seat | :unlinked => before.has_seat(player_id)

    // They may have lost a seat earlier. If that letter is held up, this one takes its place.
    :taken_off(_) => before.stage is :seated(_) or before.seating_was_taken_back()
    :moved(_) | :lapsed_seating => false
  }
}

// Tells the secretaries, apart from the one who did it, that an evening needs a new seating.
pub fn tell_secretaries_of_lapse(edit tx: Tx, evening_id: Str) {
  for member in tx.members.list().items {
    if member.role < Role.secretary.rank() or member.id == tx.user_id { continue }
    Letters {}.add(edit tx, evening_id, Letter {
      topic: :lapsed_seating,
      evening_id,
      account_id: member.id,
    })
  }
}

pub fn are_unsent(tx: Tx, evening_id: Str) -> Bool { Letters {}.count_for(tx, evening_id) > 0 }

// Sends the letters until the server stops. account_mail logs what's wrong with the settings.
pub fn send_all() {
  (mailer, site_url) = (mail_settings.mailer(), mail_settings.site_url()) catch _ { return }

  // Each evening's letters go one at a time, so that an older one can't arrive after a newer one.
  options = jobs.Options { max_concurrent_per_owner: 1 }
  Letters {}.run_calls(
    database,
    :one_peer,
    job => send(mailer, site_url, job.value),
    options: options,
  )
}

// If this fails, it's called again later. If it returns early, the letter is dropped for good.
fn send(mailer: Mailer, site_url: Href, letter: Letter) {
  member = database.members().get(letter.account_id) else return
  db = database.state()
  saved = db.evenings.get(letter.evening_id) else return
  news = news_for(db, saved, letter, member, Clock.now()) else return

  address = smtp.Address.parse_international(member.name)
    else fail jobs.give_up(error.other("that isn't an email address"))
  link: Href = "{site_url}/evenings/{letter.evening_id}"
  message = smtp.Mail {
    sender: smtp.Mailbox { name: "Skat League", address: mailer.sender },
    to: [smtp.Mailbox { name: "", address }],
    subject: "Skat on {day_and_time(saved.notice)}",
    text: "{news}\n\n{directions(saved.notice, letter.topic)}\n{link}\n",
  }

  with mail.Transport = mailer.relay { jobs.require_sent(mail.try_send("", message)) }
}

fn day_and_time(notice: Notice) -> Text {
  zone.format("%A, %B %-d at %H:%M", notice.date.at(notice.time))
}

fn time_and_place(notice: Notice) -> Text { "{day_and_time(notice)}, {notice.venue}" }

fn directions(notice: Notice, topic: Topic) -> Text {
  now = time_and_place(notice)
  :moved(before) = topic else return now
  how = if before == now { "moved, and moved back" } else { "moved" }
  "This evening has {how}.\nBefore: {before}\nNow: {now}"
}

// Returns none if the letter is to be dropped.
fn news_for(db: State, saved: Evening, letter: Letter, reader: Member, now: Moment) -> Text? {
  spec own = db.player_of(reader.id)
  spec is_signed_up = own is some((id, _)) and saved.sign_ups.has(id)
  spec can_be_mailed = not reader.disabled and saved.timing(now) is not :over
  spec takes_back_old_table = letter.topic is :unlinked
    or (letter.takes_back_table_of is some(link) and own is some((_, it)) and it.link_id != link)

  // Whatever they were when it was queued, they may know of it now.
  claim if result is not none {
    can_be_mailed and match letter.topic {
      :lapsed_seating => reader.role > 0
      _ if takes_back_old_table => true
      :taken_off(id) => db.players.row(id)?.account_id == reader.id
      else => any id in saved.sign_ups { db.players.row(id)?.account_id == reader.id }
    }
  }

  // Someone who is off the evening is told just that, and someone who is on it isn't.
  claim if letter.topic is not :lapsed_seating and result is some(news) {
    (news == no_longer_signed_up) == not is_signed_up
  }

  // A change of record doesn't leave anyone who is off the evening thinking that they have a table.
  claim if letter.topic is not :lapsed_seating and takes_back_old_table and not is_signed_up {
    result is not none or not can_be_mailed
  }

  record = db.player_of(reader.id)
  if not is_due(letter, saved, reader, record, now) { return none }
  wording(letter.topic, saved, record?.0)
}

// Whether a letter still goes, now that its turn has come. `record` is the reader's place on the
// roster by then. The first line that applies decides.
fn is_due(
  letter: Letter,
  saved: Evening,
  reader: Member,
  record: (Text, Player)?,
  now: Moment,
) -> Bool {
  if reader.disabled or saved.timing(now) is :over { return false }
  if letter.topic is :lapsed_seating {
    return saved.stage is :open and reader.role >= Role.secretary.rank()
  }

  // An account that has no record is only told that it has been unlinked.
  if letter.topic is :unlinked { return true }
  (player_id, player) = record else return false

  // It has changed records since, and its last mail may give the old one's table.
  if letter.takes_back_table_of is some(link) and link != player.link_id { return true }

  // This goes even if they're back on the evening, since their last mail may give a table.
  if letter.topic is :taken_off(withdrawn_id) { return player_id == withdrawn_id }
  saved.sign_ups.has(player_id)
}

const no_longer_signed_up = "You're no longer signed up for this evening."

// A letter's first line, which says how things now stand for its reader.
fn wording(topic: Topic, saved: Evening, own_player_id: Text?) -> Text {
  if topic is :lapsed_seating {
    return "A player has given up their seat, so this evening needs a new seating."
  }

  player_id = own_player_id else return no_longer_signed_up
  if not saved.sign_ups.has(player_id) { return no_longer_signed_up }
  match saved.stage {
    :open if topic is (:lost_seat | :taken_off(_)) and saved.had_seat(player_id) =>
      "The tables are being redone. You're still signed up."
    :open => "You're signed up for this evening. Please note its time and place."
    :canceled => "This evening has been canceled."
    :seated(confirmed) if confirmed.table_of(player_id) is some(number) =>
      "You're at table {number}."
    :seated(confirmed) => {
      place = confirmed.place_in_line(player_id) else panic("whoever is signed up sits or waits")
      "You're no. {place} on the waiting list."
    }
  }
}
