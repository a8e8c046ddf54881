# Skat League Tables

An evening planner for a Skat league. The secretary posts evenings, and members sign up or withdraw. The app proposes tables of three or four that avoid repeat opponents, with a waiting list that favors whoever is behind, and the secretary confirms them. Members see their table, get it by mail, and see how many of the season's required evenings they still have to play.

When a seated player drops out, the first on the waiting list takes their chair, and the tables stay as they are. That's also how a secretary puts in a stand-in on the night. The seating only lapses if a table would be left with two.

Each table hands in its score sheet on the evening's page, and the secretary accepts it there. The Season page ranks the players by their best results on the accepted sheets.

## Starting it
It needs Stet, and Node 22.15 or later.

    ADMIN_EMAIL=you@example.com ADMIN_PASSWORD=a-long-password stet run --watch

Open http://127.0.0.1:8081 and sign in. Start a season under Season, add or invite people under Players and Accounts, and post an evening. `stet run` prints each mail in place of sending it, including the code that someone needs to join. The server also starts without those two settings, but there's then nobody to let newcomers in.

Seat the evenings in the order that they start. Who sits goes by the earlier evenings alone, so seating them out of order can put the same people first twice.

Two evenings can't start at the same moment unless one is canceled. That's the only limit: evenings at different times on one day are allowed, however close, and both count for a player who is seated at both.

The admin is a secretary, and can appoint more. Any admin can demote or disable any other. NOTES.md has the league's rules.

## What's proved
`stet prove` shows these for every change that the server can make. They're also checked as each one is saved.
- Every confirmed table has three or four players, an evening uses no more tables than it has, and no other choice of tables would seat more.
- A confirmed seating has just those who signed up, each seated or waiting. Nobody is signed up twice, and sign-ups stay in the order that they were made.
- Those who owe the most evenings sit first, then those who have waited most often, and then those who signed up first. The waiting list is in that order too, and a swap changes neither.
- Those figures are what the season's evenings that start before this one add up to when the seating is confirmed. An evening counts for those who had a seat and weren't marked as no-shows.
- A seating is only confirmed from a proposal, and not if the sign-ups have changed since, even if they changed back.
- Until a seating is taken back, it only changes when someone withdraws. Their chair, if they had one, goes to the first on the waiting list, and to nobody else. Everyone else keeps their table and its number, their figures and their order on that list.
- A no-show is marked only for someone who had a seat, once the evening has begun, and no mark follows an evening to another time.
- Only an open evening takes a sign-up. A retired player is taken off the evenings that haven't begun, and isn't signed up or carried along when one is put off.
- A member changes nobody's sign-up but their own, and only before the evening begins. Only a secretary changes the roster, a season or a proposal.
- Once a seated evening is over, only its no-shows and its sheets change. An evening is canceled before it's deleted, and a player is never removed.
- No change makes two evenings that aren't canceled start at the same moment. A pair that an earlier release saved stays.
- No two seasons share a day, and an evening is on one of its season's days.
- A sheet is only saved once its evening has begun, with a line for each of three or more who sat at its table and came, and no other. While it's there, the evening keeps its start and its tables, and that table keeps its no-shows.
- A member only hands in or replaces the sheet of a table that they came to, until it's accepted or the evening is over. Only a secretary accepts or removes a sheet, or changes an accepted one.
- A change to a sheet changes no evening, proposal, season or player, and those alone decide what anyone owes, who sits and who waits.

These are proved of the functions that do the work.
- The seating that's confirmed is the proposal whose version the secretary sent, and they're shown each version with that proposal's chart, under the players' own names. Every proposal is saved under a new id. That the store never repeats an id is taken on trust, and a check on each save refuses a proposal that changes without a later one. That the page draws the chart and sends its version is only tested.
- Proposing gives a seating that meets the rules about tables and the queue, with at least one table if three have signed up.
- Nothing at a later evening puts a proposal out of date, or changes who waits in a new one, or in what order.
- A withdrawal lapses a seating just when it's from a table of three, with nobody waiting. That takes the first in line to owe as much as anyone behind them, which the rules above see to. A player who is withdrawn from a seating loses their no-show mark, and nobody else's changes. That the page's questions say what will happen is only tested.
- The one function that withdraws players, which retiring uses too, asks for a mail to whoever it withdraws, and to whoever takes their chair. It asks for the secretaries and the unseated players to be mailed when the seating lapses, and never while it stands. Finding the unseated players, leaving out someone who withdrew themselves, and delivery are only tested.
- What a player has still to play is counted from the evenings that have begun and count for them. That the standings pass it the right season, and show its answer, is only tested.
- A player whose seat counts is given the number of the table that they're seated at. That the schedule, the page and the mail pass it on is only tested.
- The mail that asks for a new seating is only written for someone who is a secretary as it's sent, and any other mail about an evening only for a player who is signed up for it, with one exception. A mail about being withdrawn is only written for that player's own account, and says that they're no longer signed up just when that's so. That a mail is written at all is only tested.
- Apart from the rules, only a function that answers just to secretaries can look inside a saved proposal. That members can't tell there is one is only tested, since src/state.stet could be given another way to look it up.
- Saving, accepting or removing a sheet only goes through if the caller sent the version, the seats and the no-shows that the table has now, and it changes no other sheet. A line is saved with figures that were sent for its player, and accepting changes none. That a sheet which changes gets a new version is checked on every save. That the page sends what it showed is only tested.
- A line's figures are taken just when they're within the limits, with a game won behind points above zero and a game lost behind points below. A result is worked out as NOTES.md says, by one function that the server and the form share.
- Apart from the rules, two functions are there to open a sheet's lines. One gives an unaccepted sheet's only for a secretary or someone seated at that table, and the other, which the ranking uses, gives only an accepted sheet's. That no reply passes them on to anyone else is only tested.
- Given each player's results, a total is the sum of the best, as many as are required or all that there are, and of equal ones the later is dropped. Each player is listed once, the highest total is first, and a place is one more than the number of higher totals. Gathering a season's results from its sheets, listing equal totals by name, and showing them are only tested.
- A newcomer gets one fixed refusal from the schedule, the seasons, the standings, the sheets, the ranking, signing up and withdrawing, whatever is saved. That covers the exports that src/privacy.stet lists.

The proofs trust Stet's store, and its sign-in to say who is calling and with what role. They go by an evening's saved start, and working that out from its date, time and zone is only tested. They say nothing of a call that panics, which saves nothing. A seating that an earlier release proposed or confirmed is checked at start-up for its tables and its players, and that those it lists as owing most sit. The order of its waiting list and how its ties were broken aren't checked, and nor are the figures in one that's confirmed.

## What's only tested
- That a valid request is accepted. A server that refused everything would keep the rules above, so generated seasons are run on the server and on a plain model. The two have to agree on what's refused, who sits, who waits, who takes which chair, everyone's standing, the sheets that a member sees, the ranking and the evenings that lack a sheet.
- That data from before there were scores still opens. src/before_scores/ has a small store that that release saved in a scene. In the same way, src/before_stand_ins/ has a seating that lapsed before chairs were passed on.
- Avoiding repeat opponents is a search, which may miss the best answer. Tests compare it with trying every seating, for up to ten players, and run 403 sign-ups through the built server, with 100 sheets an evening and players dropping out.
- Moving as few players as possible after a lapse is compared with trying every seating for up to ten players, and with a count of the fewest moves for up to 66.
- Who gets which record on the roster is compared with a plain model, for nine spellings of each name. That no player is given a name that reads like another's is also checked on every change.
- The mail is tested in generated runs where the relay goes down and comes back. For a player who stays signed up, the last mail says whether to come, and where. Whoever comes and goes, a player's last mail gives no table but their own, unless they withdrew themselves. Each move is mailed with the old and the present time and place.
- That only secretaries learn email addresses, what visitors can see, who may change accounts and roles, the rest of the mail, and everything on the page. The tests include stale screens, races, lost replies and crashes.

To run it all, use `stet prove --thorough` and `stet test --thorough --scripts`. Run `stet accept` after changing a saved type.

## The code
- src/league/ has the league's rules, with no server in them. Start with seating.stet.
- share/scoring.stet has a sheet's lines and results, which the page needs too.
- src/state.stet is what's saved, src/rules.stet is what every change has to follow, and src/access.stet says who may see and do what. src/privacy.stet is the proof about newcomers. The other files in src/ export what the page calls.
- site/ is the page, which starts in site/src/app.stet.

The page uses Stet's data table, dialogs, menus, combobox and toasts. It leaves out extra/sortable, since dragging moves one player and would leave a table of two or five, so the secretary swaps two instead. The sheet's form leaves out the data table's grid, which is worked by a spreadsheet's keys, where a phone needs plain fields and a button for the minus sign. Accounts is the starter's own list.

## Putting it online
Stet's pages are experimental, and `stet doc KNOWN.pages` lists their known bugs.

Back up before the first start of a release that has scores, since an earlier one refuses data that has sheets.

For a hosting service, run `stet release --verify --target x86_64-linux-gnu` and then `stet deploy docker`, which adds a Dockerfile and out/backup. Ship everything in out/, and give it these settings. `stet doc DEPLOY BACKUPS` has the rest.
- HOST=0.0.0.0 serves other machines, and PORT is 8080 by default. HOSTS lists the names that people call it by, separated by commas, such as notes.example.com or a router's nas.lan or nas.fritz.box. The server refuses any other, apart from an address or a local name such as localhost.
- STET_BEHIND_PROXY=https says that a proxy in front of it handles TLS. With no proxy, as on a local network, set it to `none`. Passwords and cookies then travel unencrypted.
- DATA is the folder that it saves in, which has to be on a disk that lasts. After the first start, set DATA_THERE=1, so that it won't start empty if that disk is missing. Back it up with `out/backup --from FOLDER --to NEW_FOLDER`, and never with cp.
- ADMIN_EMAIL and ADMIN_PASSWORD add an admin. Use an address that's yours, since its mail can reset the password. If no admin can sign in, a new address adds another.
- SMTP is the mail relay's HOST:PORT, and SMTP_LOGIN is user:password@HOST if it needs a login. MAIL_FROM is the sender's address, and SITE_URL is where a mail's links lead.
