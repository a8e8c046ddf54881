# Reviews

## 2027-01-09, of 28640b6
I found two small bugs. I found no lost data, no panic, and no way to see or change what isn't yours.

### What I tried
- **The built server, with a mail relay of my own:** a stranger's calls, six withdrawals at once with repeats among them, and a kill and restart. Dates up to 9999, bad time zones, names that look alike, and venues with emoji, line breaks and a NUL. A relay that refuses one address, for good or for now. 410 players at 52 evenings of 100 tables, where no call that I timed took over 0.1 s.
- **The page, in scenes:** double presses, Back while a question is open, and a waiting list that changes under it. Being offline, lost replies, and a restart with a sheet's form open. Sixteen ways to type a figure, removing a sheet that was just replaced, and invitations that clash. Each ranking row's marker in Chromium, at 360 px wide.
- **The gaps that README.md and NOTES.md name.** Those that could hurt someone are listed last.

### Bugs
**1. A player whose account was first given the wrong record is left with a mail that gives the wrong table.**
- Input: HansM and HansB are on the roster with no accounts. The newcomer hans is let in as HansM by mistake. A seating is confirmed with HansM at table 1 and HansB at table 2, and the mail goes. The secretary unlinks the account, and lets it in as HansB.
- Right: his last mail doesn't give table 1. NOTES.md says that a last mail "never gives a table that isn't theirs", and that unlinking undoes a takeover. Neither exception applies, since he didn't withdraw, and no mail was due while he was unlinked.
- Seen: an hour later his only mail is still "You're at table 1.", while the server has him at table 2.

**2. The question before a withdrawal says that three will play on, when only two came.**
- Input: Ann, Bo, Cy and Di have the only table, and nobody is waiting. The evening has begun, and Cy and Di are marked as no-shows. The secretary presses Withdraw for Di.
- Right: the question doesn't promise a game. The ticket says that these questions must be true, and two can't play.
- Seen: "Nobody is waiting, so the other three will play on." The same page then says "Too few came for a sheet".

### For the owner to decide
Each of these follows NOTES.md, and I saw each happen. The first two are its open questions.

1. **One member can still take down every table.** Seven sit as four and three. One of the three withdraws two minutes before the start, and the seating lapses. The secretary is mailed, but if they miss that, the evening counts for nobody, and the next day their home page doesn't mention it.
2. **A stand-in may never get credit.** Hal doesn't come to table 2, and Ida is waiting. Once table 1 has handed in a sheet, withdrawing Hal is refused until that's removed, with its figures. Twelve hours after the start it's refused for good, and Ida is recorded as having waited.
3. **Someone can wait while all who sit owe less.** Five are seated ahead for March 2, where Ed waits, and March 9, where Di does. Di withdraws from March 2, and Ed takes her chair. She now owes 8 at March 9 and the other four owe 7, but she still waits. Seating March 9 before March 2 has Ed wait at both. The page warns of neither.
4. **A chair can go to someone who won't come.** If the first in line is disabled, they get the chair and no mail. If they were retired after the evening began, they get it and are mailed their table. The retire question had said that they're "taken off every coming evening", and the home page lists that one under "Coming evenings".
5. **An evening counts for two who couldn't play.** In bug 2, Ann and Bo each have one evening fewer to play.
6. **A waiting player is withdrawn by one press, with no question,** and can't get back on unless the secretary reopens the whole seating. The question about a seated player doesn't name them, so it won't show a secretary that they pressed the wrong row.
7. **A proposal can repeat every pairing, with no way to propose again.** Sixteen who owe nothing have proposals for March 9 and March 16, which come out the same. Once the first is confirmed, the second shows 24 repeat pairings. It isn't out of date, so the page offers only swaps and Confirm.
8. **A no-show's mark comes back.** Di is marked, the evening is reopened, and she's withdrawn. She turns up, and is signed up and seated. She's mailed her table, but is still a no-show, so the evening doesn't count for her.
9. **The reminder about a season's last sheets goes at midnight,** if the evening is on its last day and a later season exists. That was five hours after the start, with the sheet still missing.
10. **A newcomer can take over a record unnoticed.** Someone who joins as "weiss" and is let in with the name as it's filled in gets the record of Weiß, who has no account. The dialog doesn't say that the name matches anyone.
11. **A withdrawal isn't refused for being stale.** Two at a table of four are both told that the other three will play on. If both answers arrive together, the seating lapses with no warning. I showed this through the server's calls, and the gap on the page is one round trip.

## 2027-01-09, a second review, of 8950760
I looked where the review above didn't, and found three small bugs. I found no lost data, no panic, and no way to see or change what isn't yours. The code hasn't changed since that review, and I didn't try its findings again.

### What I tried
- **Accounts and two secretaries, in scenes:** invitations that are repeated, expired or sent to the wrong address. A secretary who is unlinked, demoted or disabled with a tab open. Two who post or edit an evening at once, quick sign-ups on a slow network, and a reload with a sheet half typed.
- **The calendar:** two evenings on one day, a page left open past the start, canceling and putting back a seated evening, seating one that's over, and joining after a season has ended.
- **The built server in Chromium:** printing, dark mode, long names at 360 px, and another time zone. A double click or tap on a waiting player's Withdraw took off only that player. With 100 tables and 99 sheets, the evening's page opened in 1.5 s.
- **Repeat opponents, against a search of my own:** 122 evenings in nine leagues of 8 to 45 players. It beat the proposal at seven of them, by two repeats at most.
- **Running it:** a second server on the same data and a journal that's cut short are both refused. Data behind a link, a SITE_URL with a path, and mail that's half set up.

### Bugs
**1. On a day with two evenings, the home page sends a player to the earlier one's table.**
- Input: March 2 has evenings at 14:00 and 19:00, with two tables each, which README.md allows. The same eight are seated at both. Ann has table 1 and then table 2, with Bo, Gus and Hal. She opens the home page at 18:45, and again at 19:30.
- Right: "Your next evening" gives table 2, at least once the later evening has begun. SPEC.md says that members see their table, and this card is where they look for it.
- Seen: both times it says "Table 1", "With bo, cy, and di", above a link to the 2:00 PM evening. Only the list below it gives table 2.

**2. The printed standings have no headings over their figures.**
- Input: print the Season page. I used Chromium's print styles, at 740 and 800 px wide.
- Right: the Progress table keeps its headings, as the ranking above it does. Without them, nobody can tell "Still to play" from "Played", "Booked" or "Waited".
- Seen: every heading but "Progress" is blank, so a row reads "Gerda Voß 12 0 0 1 0".

**3. A secretary whose account is unlinked doesn't wait to be let in, though the page says that they will.**
- Input: Bo is a secretary, and on the roster. The admin chooses "Unlink account" for him, is told that "bo@example.com waits to be let in again", and presses Unlink.
- Right: the question is true, or it says that he stays a secretary. For a member, unlinking shuts them out of the league, and the same words promise that here.
- Seen: he isn't under "Waiting to be let in", so the admin has no "Let in" to press. He still sees everyone's address, and takes his record back himself with "I play too".

### For the owner to decide
I saw each of these happen. None breaks a rule in README.md or NOTES.md.

1. **A late seating is permanent at one press.** Confirming a seating for an evening that's over asks nothing, and it can't be reopened. If the tables aren't those that were played, the real sheet is refused for good, as in "flo didn't play at this table." That's the way back from a lapse that nobody noticed, so it will come up.
2. **An evening that was called off by phone counts as played.** Twelve hours after its start it can't be canceled. The secretary can only mark each player as a no-show, and whoever waited keeps that credit.
3. **One player can be seated in two places at once.** Evenings at 19:00 and 19:01 in different halls took the same four with no warning. With two required, Ann was told "All required evenings played" an hour later.
4. **On a phone, a newcomer's address is cut off where it matters.** At 360 px the list shows "gerda.voss.altenburg@exampl…", and the dialog that lets her in shows no address. A stranger can type any name, so the address is all that tells them from the real Gerda, whose record they'd get.
5. **Canceling throws away a confirmed seating, and its question doesn't say so.** It only says "It won't count for anyone." "Put it back on" then gives an evening that needs a new seating.
6. **Sending an invitation again can take away a role.** Ann is invited as a secretary, and her link expires. The admin enters her name and address again and leaves the role as it's filled in, and she's now a member.
7. **Escape throws away a half-typed sheet,** with no question.
8. **Names with an umlaut are listed last.** The roster, the standings and equal totals have Zander before Ärmel and Özdemir. Sorting the standings by their Player column gives the usual order.
9. **People are told that they owe evenings that they can't play.** A retired player's home page says "Sign up for an evening" and "8 evenings still to play", and not that they've retired. Someone who joins after a season has ended is listed in it as owing all its evenings.
