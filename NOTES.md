# Notes

## Open questions
There are none.

## Rules that must always hold

### Who may see and do what
- **A visitor** can only sign in or make an account.
- **A newcomer** has an account, and sees nothing of the league until the secretary lets them in, apart from the mail that follows being unlinked.
- **A member** sees the evenings, who has signed up, the confirmed seatings, the accepted score sheets, the ranking and everyone's standing. They sign up and withdraw only themselves, and only until the evening begins. If they came, they can hand in or replace their own table's sheet, until it's accepted or the evening is over.
- **A secretary** also keeps the roster and the seasons, posts evenings, signs anyone up or off, proposes and confirms seatings, and enters, corrects, accepts and removes any sheet, even once its evening is over. Only secretaries see email addresses, or a seating that isn't confirmed.
- **An admin** is a secretary who also gives out the roles.

### Seating
- Every table has three or four players.
- No evening uses more tables than it has.
- As many people are seated as the tables allow.
- Everyone who signed up has one seat or one place on the waiting list, and nobody else has either.
- Nobody waits while someone who owes fewer evenings sits, going by what they owed when the seating was confirmed.
- Nothing at a later evening changes who sits or waits at an earlier one.
- Until a seating is taken back, it only changes by losing those who withdraw, and by passing on the chairs that they give up.
- A chair that's given up goes to the first on the waiting list, if there is one, and to nobody else.
- A withdrawal never puts another seated player at a different table.
- The secretary can't confirm a seating if the sign-ups have changed since it was proposed.
- The seating that's confirmed is the one that the secretary was looking at.
- The page never confirms a seating for an evening that's over without asking.

### The record
- Nobody is signed up twice for one evening, and sign-ups stay in the order that they were made.
- No change makes two evenings that aren't canceled start at the same moment.
- An evening counts for those who had a seat and came, and not for those who waited.
- Only someone who had a seat is marked as a no-show, and only once the evening has begun.
- Unlinking an account or giving it a record changes no sign-up, seat or score.
- Once a seated evening is over, only its no-shows and its sheets can be corrected.

### Scores
- A table has at most one sheet, and only once its evening has begun and if at least three came.
- A sheet's lines are always just the players who sat at that table and came. So while an evening has a sheet, it isn't reopened, canceled or given another start, no seated player is withdrawn, and no no-show mark changes at that sheet's table.
- A line has -9,999 to 9,999 points, and 0 to 99 games won and lost. Points above zero need a game won, and points below zero a game lost.
- Only a secretary accepts a sheet, or changes or removes an accepted one. One that a secretary saves is accepted at once.
- Nobody sees an unaccepted sheet's figures but secretaries and its table.
- A result is the player's points, plus 50 for each game won, less 50 for each lost, plus 30 for each game that the others lost, or 40 if three came.
- Every total and place follows from that season's accepted sheets as they now stand. A total is the sum of the player's best results, up to as many as the season requires evenings, and of equal results the later is dropped. Equal totals share a place, and the next place skips. Someone with no result has no place, and a retired player keeps theirs.
- Scores never change what anyone owes, who sits or who waits.

### Mail
- Once the mail has gone, a player's last mail about an evening never gives a table that isn't theirs, even if their account has changed records. The exceptions are that they withdrew themselves, or that their account missed a later one while it was disabled or unlinked.

## Other rules

### Accounts and the roster
- Anyone can make an account, but the secretary has to let them in. A newcomer owes the most evenings, so a stranger would otherwise take a member's seat.
- Inviting someone puts them on the roster, and inviting them again under another name is refused. The first admin isn't on it until they choose "I play too".
- No two players have the same name, even in different capitals, with different spacing or with characters that don't show. The name that a newcomer is let in under is filled in from what they typed. A record that's taken over keeps its spelling, and may be a retired player's.
- Unlinking an account undoes a takeover. The question before it says that a member waits to be let in again, or that a secretary or an admin keeps that role and their access, and that roles are changed under Accounts.
- A player who retires is taken off every evening that hasn't begun, and isn't put back on them if they're brought back. They can still look at the league until their account is disabled.
- A disabled account can't sign in, and isn't offered to be let in. Its player can still be seated while someone waits, so the secretary has to retire them too.

### Seasons and evenings
- No two seasons share a day. Between seasons the coming one is shown, and after them all the last.
- An evening is posted for a time that's still ahead, on one of a season's days, with up to 100 tables. It begins by the season's time zone, which is fixed once the season has evenings.
- An evening isn't posted, moved or put back on at the start of another that isn't canceled, in any season. That goes for moving a canceled one too. A pair that an earlier release saved can still be edited and seated, and neither counts as before the other.
- Putting off an evening that has begun is refused if someone on it has retired since, until the secretary withdraws them. They would otherwise take a seat from someone who still plays.
- A canceled evening takes no new sign-ups, and keeps those that it had in case it's put back on.
- An evening has to be canceled before it's deleted, and unless it's over, the mail to its players has to have gone. A season can only be deleted if it has no evenings.
- Reopening a seating, canceling or deleting an evening, and unlinking an account are refused if that seating, notice or account, or the account's role, has changed since the secretary saw it.

### Proposing and confirming
- A proposal uses as few tables as possible, with the tables of four first. Spare tables aren't used to avoid repeats, so twelve players with four tables get three tables of four. A secretary can swap two seated players in it.
- What a player owes at an evening, and how often they've waited, count only that season's evenings that start before it, whether or not those have begun. These figures order the waiting list too, and they're the ones on that evening's page.
- A proposal also goes out of date if the number of tables changes, or those figures do.
- Confirming a seating closes the sign-ups, and a secretary can reopen them until the evening is over. While it's seated, the evening can't be moved to another season, or given a number of tables that would change who sits.
- Whether confirming asks first goes by when the press reaches the server. Declining keeps the proposal.
- After a seating has been taken back, the next proposal moves as few players as it can with the tables of four still first, even if that leaves more repeat opponents.

### Withdrawals and no-shows
- Withdrawing, being withdrawn and retiring all do the same to a seating. Sign-ups stay closed unless it lapses, and tables keep their numbers, even if a smaller one then comes first.
- The evening counts for a stand-in, and not as one that they waited at. The first in line gets the chair even if their account is disabled or they've retired since it began, so to pass over someone, withdraw them first.
- Before a seated player is withdrawn, the page names whoever would take the chair, or says that the table would play on as three, or that the seating would lapse. If that changes while it's asking, it asks again.
- A no-show hasn't met their table. Their mark stays if the evening is reopened and they're seated again, and is cleared if it's put off or they're withdrawn from their seat.

### Score sheets
- A no-show still sees their table's unaccepted sheet, though they can't hand one in. Other members see that it's been handed in. Someone who came and has retired since can still hand one in.
- Saving, accepting or removing a sheet is refused if that table's sheet, its seats or its no-shows aren't as the caller saw them. Every save and acceptance is a change, even with the same figures. A table whose sheet has been removed is as it was before it had one, and so is one whose mark was set and cleared.
- What a sheet stands in the way of is refused with "Remove the score sheets first.", unless the evening is over or a member is withdrawing after it has begun, where that wouldn't help.
- Every figure on a sheet has to be typed, so a blank isn't taken for 0. A refusal of a line names its player, and the form keeps what was typed.

### What the pages show
- "Your next evening" chooses from those that the player is signed up for and hasn't been marked a no-show at, and that aren't canceled or over. It shows the one whose start is nearest to now, before or after, and the later of two that are equally near. A page that's left open follows within five minutes.
- The standings, the home page and repeat opponents count the whole season, and no other. A seat at a coming evening isn't owed any more, but "still to play" only goes down once the evening has begun.
- The secretary's home page lists the current season's evenings where a table could have an accepted sheet and hasn't, from the moment that they begin, with the earliest first. An ended season's drop off once there's a later season.
- Equal totals are listed by name, in the same order as the standings. Each row of the ranking has a marker to show that it opens.
- Every column that's printed has the heading that it has on the screen. Buttons that only act aren't printed.

### Who is mailed about an evening
Only these send such mail.

| When | Who is mailed | What they're told |
|-|-|-|
| It's seated, canceled or put back on | Everyone who is signed up | Where they now stand |
| It's moved, unless it's canceled | Everyone who is signed up | The same, with the day, time and place from before that move and the present ones, or that it has moved back |
| A chair is passed on | Whoever takes it | Their table |
| Its seating lapses or is reopened | Those who had a seat and are still signed up | That the tables are being redone |
| Its seating lapses | Every secretary but the one who caused it, besides any mail that they get as a player | That it needs a new seating |
| Someone else takes a player off it, by withdrawing or retiring them, even if it's canceled | That player | That they're no longer signed up |
| The account of a player who has a seat is unlinked, but not when an invitation is deleted | That account | That it's no longer signed up |
| An account takes over a record that's in its confirmed seating | That account | That player's table or place in line |

### When mail is held up
- A mail says how things stand as it's sent, so a player who has been signed up again by then is told their place instead. It's tried for three days.
- It's dropped if, when it's tried, the evening is over or the account is disabled. What's dropped isn't sent later.
- A secretary's mail is also dropped if they've been demoted, or if the evening is no longer open.
- A player's mail is also dropped if the account has no record that's on the evening, with these exceptions:
  - The mail about being unlinked goes whatever record the account then has, or none.
  - The mail about being withdrawn goes if the account is still that player's. It doesn't go to an account that has another record, except as the next line says.
  - The mail about a lost seat, or about being withdrawn from an evening that has had a seating, goes if the account has been given a record again since, and says where that record stands. A try that falls while the account is unlinked still drops it, even if the relay is down.
