# Skat League Tables

This is a web app for planning a Skat league's evenings. Skat is played at tables of three or four, so some numbers of players, such as five, leave someone without a seat. The app decides fairly who sits and who waits, and tries to give everyone fresh opponents.

The secretary posts evenings, and members sign up or withdraw. The app proposes a seating, and the secretary confirms it. Those who owe the most of the season's required evenings sit first. Members see their table, get it by mail, and see how many evenings they still have to play.

When a seated player drops out, the first on the waiting list takes their chair, and the tables stay as they are. With nobody waiting, a table of four plays on as three. If a table would be left with two, the seating lapses, and the secretary has to confirm a new one.

After play, each table hands in its score sheet on the evening's page, and the secretary accepts it there. The Season page ranks the players by their best results. NOTES.md has the rest of the league's rules.

## Seating a first evening
You need Stet, and Node 22.15 or later. Start the server from this folder, and wait until it prints "Open http://127.0.0.1:8081". The first build takes a minute or two.

    ADMIN_EMAIL=you@example.com ADMIN_PASSWORD=a-long-password stet run --watch

1. Open http://127.0.0.1:8081, and sign in with that address and password.
2. Under **Season**, press **New season**. Name it Spring, let it run from today to three months from now, and require 8 evenings. Press **Start season**.
3. Under **Players**, press **Add a player**, type Ann, and press **Add player**. Do the same for Bo, Cy, Di and Ed.
4. Under **Evenings**, press **Post an evening**. Choose tomorrow at 19:00, with Ratskeller as the venue and 2 tables. Press **Post evening**, and then the evening's date to open its page.
5. In **Sign someone up**, type Ann and pick her from the list. Do the same for Bo, Cy, Di and Ed, in that order. The page says "5 signed up, so 1 would wait."
6. Press **Propose a seating**. The page says "4 seated · 1 waiting · 0 repeat pairings".
7. Press **Confirm seating**. The page says "The seating is confirmed, and members can see it."

The evening is now marked "Seating confirmed". Table 1 has Ann, Bo, Cy and Di, each with "Owed 8", and says "All fresh opponents". Ed is on the waiting list. Five can't fill two tables, and since all five owe the same, the last to sign up waits. He'll be first in the queue at the next evening.

These five have no accounts, so they get no mail. To give someone an account, invite them under **Accounts**, or have them create one and let them in under **Players**. `stet run` prints each mail in place of sending it, including the code that someone needs to join.

The two settings above add an admin, who is a secretary and can appoint more. Any admin can demote or disable any other. The server also starts without them, but there's then nobody to let newcomers in.

## What a secretary should know
- **Seat the evenings in the order that they start.** Who sits goes by the earlier evenings alone, so seating them out of order can put the same people first twice.
- **An evening is over 12 hours after its start.** It can still be seated then, but that seating can't be changed afterward, so the page asks first. Swap players until the tables are those that were played, or their sheets can't be entered. A swap can't change who waits, or the size of a table.
- **An evening that's left unseated counts for nobody,** and drops off the home page once it's over. You can still find it under Season.
- **An evening that's called off still counts if it's seated,** unless you cancel it before it's over. Canceling takes back its seating, so it needs a new one if you put it back on.
- **Two evenings can't start at the same moment,** unless one is canceled. That's the only limit. Evenings at different times on one day are allowed, however close, and both count for a player who is seated at both.
- **A stand-in has to be put in before any sheet is handed in,** and before the evening is over. To do that, withdraw whoever didn't come, and the first on the waiting list takes their chair.
- **A withdrawal doesn't change a later evening that's already seated,** even though it may change what its players owe.
- **The question before a withdrawal takes no account of no-shows.** It may say that three will play on when only two came.
- **A matching name takes over a record,** with no separate question, if that player has no account. A newcomer can type any name, so check their address before you let them in.
- **Avoiding repeat opponents is a search,** which may miss the best answer.

## What is proved, and what is only tested
To check it all, run `stet prove --thorough` and then `stet test --thorough --scripts`.

### Proved of every change that the server saves
These rules are also checked as each change is saved. src/rules.stet and src/rules/ have them all.
- Every confirmed table has three or four players, counting any no-shows. An evening uses no more tables than it has, and no other choice of tables would seat more. Just those who signed up are seated or waiting.
- Those who owe the most evenings sit first, then those who have waited most often, and then those who signed up first. That goes by the season's earlier evenings, as they stand when the seating is confirmed.
- A seating is only confirmed from a proposal, and not if the sign-ups have changed since, even if they changed back.
- While a seating stands, it only changes when someone withdraws. Their chair goes to the first on the waiting list, and nobody else is moved to another table.
- Nobody is signed up twice, and a retired player can't be signed up. A member changes nobody's sign-up but their own, and only before the evening begins. Only a secretary changes the roster, a season or a proposal.
- Once a seated evening is over, only its no-shows and its sheets change. No change makes two evenings start together, unless one is canceled.
- A sheet has a line for each who came to its table, and for nobody else. A member only hands in their own table's, and only a secretary accepts or removes one.
- A change to a sheet changes nothing that decides who sits. Unlinking an account or giving it a record changes no sign-up, seat or score.

### Proved of one step at a time
Each of these is proved of the function that does the job. That the rest of the server gives it the right data and uses its answer is only tested.
- Nothing at a later evening changes who waits in a proposal. The seating that's confirmed is the proposal that the secretary was sent. That rests on each change getting a new version, which is checked on every save.
- A withdrawal lapses a seating when it's from a table of three with nobody waiting, and at no other time.
- A seated player who isn't a no-show is given the number of their own table. What they have still to play is what the season requires, less the evenings that have begun and count for them.
- A sheet is saved with the figures that were sent, and only if the table is as the caller saw it. Results, totals and places are worked out as NOTES.md says.
- A newcomer gets one fixed refusal from each call that src/privacy.stet lists. A proposal is only opened for a secretary, and an unaccepted sheet only for a secretary or its table.
- A player's mail says that they're no longer signed up just when their account has no record on that evening. A mail that asks for a new seating is only written for a secretary.

### What the proofs leave out
- They trust Stet's store, and its sign-in to say who is calling and with what role. They say nothing of a call that panics, which saves nothing.
- They go by an evening's saved start. Working that out from its date, time and zone is only tested.
- A seating that an earlier release saved is only checked, at start-up. It has to have proper tables and the right players, and to seat those whom it lists as owing most. The order of its waiting list and its ties aren't checked, and nor is what it says that they owed. If that list is out of order, a withdrawal could lapse the seating.

### Only tested
- A server that refused everything would keep the rules above. So generated seasons are run on the server and on a plain model, which have to agree on what's refused, who sits, the standings and the ranking. That's also what shows that a seating isn't taken back without cause.
- Avoiding repeat opponents, and moving few players when an evening is seated again, are compared with trying every seating for up to ten players. The built server is also run with 403 sign-ups at 100 tables.
- Whether a mail goes out, and which table it gives, is tested in generated runs where the relay goes down and comes back.
- Tests show that data and queued mail from earlier releases can still be read, and which record a name takes over. They also show that only secretaries learn email addresses, that members can't tell that a seating has been proposed, and who may change accounts and roles.
- Everything on the page is only tested, including that it asks before a seating is final. Those tests cover stale screens, races, lost replies, crashes and printing.

## The code
- src/league/ has the league's rules, with no server in them. Start with seating.stet.
- share/scoring.stet has a sheet's lines and results, which the page needs too.
- src/state.stet is what's saved, so run `stet accept` after changing one of its types. src/rules.stet and src/rules/ are what every change has to follow.
- src/access.stet says who may see and do what, src/privacy.stet is the proof about newcomers, and src/letters.stet is the mail about evenings. Most other files in src/ export what the page calls.
- site/ is the page, which starts in site/src/app.stet.
- The tests are the .tests files in src/, and share the helpers in src/helpers/.

The page uses Stet's data table, dialogs, menus, combobox and toasts. It leaves out extra/sortable, since dragging moves one player and would leave a table of two or five, so the secretary swaps two instead. The sheet's form leaves out the data table's grid, which is worked by a spreadsheet's keys, where a phone needs plain fields and a button for the minus sign. Accounts is the starter's own list.

## Putting it online
Stet's pages are experimental, and `stet doc KNOWN.pages` lists their known bugs.

Back up before the first start of a new release, since an earlier one may refuse the data that it saves.

For a hosting service, run `stet release --verify --target x86_64-linux-gnu` and then `stet deploy docker`, which adds a Dockerfile and out/backup. Ship everything in out/, and give it these settings. `stet doc DEPLOY BACKUPS` has the rest.
- HOST=0.0.0.0 serves other machines, and PORT is 8080 by default. HOSTS lists the names that people call it by, separated by commas, such as notes.example.com or a router's nas.lan or nas.fritz.box. The server refuses any other, apart from an address or a local name such as localhost.
- STET_BEHIND_PROXY=https says that a proxy in front of it handles TLS. With no proxy, as on a local network, set it to `none`. Passwords and cookies then travel unencrypted.
- DATA is the folder that it saves in, which has to be on a disk that lasts. After the first start, set DATA_THERE=1, so that it won't start empty if that disk is missing. Back it up with `out/backup --from FOLDER --to NEW_FOLDER`, and never with cp.
- ADMIN_EMAIL and ADMIN_PASSWORD add an admin. Use an address that's yours, since its mail can reset the password. If no admin can sign in, a new address adds another.
- SMTP is the mail relay's HOST:PORT, and SMTP_LOGIN is user:password@HOST if it needs a login. MAIL_FROM is the sender's address, and SITE_URL is where a mail's links lead.
