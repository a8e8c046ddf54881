# Skat League Tables

An evening planner for a Skat league. The secretary posts evenings, and members sign up or withdraw. The app proposes tables of three or four that avoid repeat opponents, with a waiting list that favors whoever is behind, and the secretary confirms them. Members see their table, get it by mail, and see how many of the season's required evenings they still have to play.

## Starting it
It needs Stet, and Node 22.15 or later.

    ADMIN_EMAIL=you@example.com ADMIN_PASSWORD=a-long-password stet run --watch

Open http://127.0.0.1:8081 and sign in. Start a season under Season, add or invite people under Players and Accounts, and post an evening. `stet run` prints each mail in place of sending it, including the code that someone needs to join. The server also starts without those two settings, but there's then nobody to let newcomers in.

The admin is a secretary, and can appoint more. Any admin can demote or disable any other. NOTES.md has the league's rules, and the questions that the brief left open.

## What's proved
`stet prove` shows these for every change that the server can make. They're also checked as each one is saved.
- Every confirmed table has three or four players, an evening uses no more tables than it has, and no other choice of tables would seat more.
- A confirmed seating has just those who signed up, each seated or waiting.
- Nobody waits while someone sits whom the seating lists as owing fewer evenings.
- A seating is only confirmed from a proposal, and not if the sign-ups have changed since, even if they changed back.
- A member changes nobody's sign-up but their own, and only before the evening begins. Only a secretary changes the roster, a season or a proposal.
- Once a seated evening is over, only its no-shows change.

These are proved of the functions that work them out.
- Proposing gives a seating that meets the first three rules, with at least one table if three have signed up.
- What a player owes, and has still to play, is counted from the evenings at which they had a seat and weren't a no-show. Gathering a season's evenings for that count is only tested.
- Only the confirming rule, and one function that answers only to a secretary, can look inside a saved proposal. Telling who is a secretary there is only tested.

## What's only checked or tested
- These are checked on every save, and not proved: nobody is signed up twice, a proposal's seating lists what its players really owed, no two seasons overlap, and an evening lies within its season.
- Avoiding repeat opponents is a search, which may miss the best answer. Tests compare it with trying every seating, for up to ten players, and run 403 sign-ups through the built server.
- The rest is only tested: how ties are broken, that the secretary confirms the proposal they saw, what newcomers and visitors can see, the mail, and everything on the page. The tests include stale screens, races, lost replies and crashes.

To run it all, use `stet prove --thorough` and `stet test --thorough --scripts`. Run `stet accept` after changing a saved type.

## The code
- src/league/ has the league's rules, with no server in them. Start with seating.stet.
- src/state.stet is what's saved, src/rules.stet is what every change has to follow, and src/access.stet says who may see and do what. The other files in src/ export what the page calls.
- site/ is the page, which starts in site/src/app.stet.

The page uses Stet's data table, dialogs, menus, combobox and toasts. It leaves out extra/sortable, since dragging moves one player and would leave a table of two or five, so the secretary swaps two instead. Accounts is the starter's own list.

## Putting it online
Stet's pages are experimental, and `stet doc KNOWN.pages` lists their known bugs.

For a hosting service, run `stet release --verify --target x86_64-linux-gnu` and then `stet deploy docker`, which adds a Dockerfile and out/backup. Ship everything in out/, and give it these settings. `stet doc DEPLOY BACKUPS` has the rest.
- HOST=0.0.0.0 serves other machines, and PORT is 8080 by default. HOSTS lists the names that people call it by, separated by commas, such as notes.example.com or a router's nas.lan or nas.fritz.box. The server refuses any other, apart from an address or a local name such as localhost.
- STET_BEHIND_PROXY=https says that a proxy in front of it handles TLS. With no proxy, as on a local network, set it to `none`. Passwords and cookies then travel unencrypted.
- DATA is the folder that it saves in, which has to be on a disk that lasts. After the first start, set DATA_THERE=1, so that it won't start empty if that disk is missing. Back it up with `out/backup --from FOLDER --to NEW_FOLDER`, and never with cp.
- ADMIN_EMAIL and ADMIN_PASSWORD add an admin. Use an address that's yours, since its mail can reset the password. If no admin can sign in, a new address adds another.
- SMTP is the mail relay's HOST:PORT, and SMTP_LOGIN is user:password@HOST if it needs a login. MAIL_FROM is the sender's address, and SITE_URL is where a mail's links lead.
