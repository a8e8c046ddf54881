# Reviews

## 2027-01-09, of 28640b6
I found two small bugs. I found no lost data, no panic, and no way to see or change what isn't yours.

### What I tried
- **The built server, with a mail relay of my own:** a stranger's calls, six withdrawals at once with repeats among them, and a kill and restart. Dates up to 9999, bad time zones, names that look alike, and venues with emoji, line breaks and a NUL. A relay that refuses one address, for good or for now. 410 players at 52 evenings of 100 tables, where no call that I timed took over 0.1 s.
- **The page, in scenes:** double presses, Back while a question is open, and a waiting list that changes under it. Being offline, lost replies, and a restart with a sheet's form open. Sixteen ways to type a figure, removing a sheet that was just replaced, and invitations that clash. Each ranking row's marker in Chromium, at 360 px wide.
- **The gaps that README.md and NOTES.md name.** Those that could hurt someone are listed last.

### Bugs
**1. A player whose account was first given the wrong record is left with a mail that gives the wrong table.**
- Input: HansM and HansB are on the roster with no accounts. The newcomer hans is let in as HansM by mistake. A seating is confirmed with HansM at table 1 and HansB at table 2, and the mail goes. The secretary unlinks the account, and lets it in as HansB.
- Right: his last mail doesn't give table 1. NOTES.md says that a last mail "never gives a table that isn't theirs", and that unlinking undoes a takeover. Neither exception applies, since he didn't withdraw, and no mail was due while he was unlinked.
- Seen: an hour later his only mail is still "You're at table 1.", while the server has him at table 2.

**2. The question before a withdrawal says that three will play on, when only two came.**
- Input: Ann, Bo, Cy and Di have the only table, and nobody is waiting. The evening has begun, and Cy and Di are marked as no-shows. The secretary presses Withdraw for Di.
- Right: the question doesn't promise a game. The ticket says that these questions must be true, and two can't play.
- Seen: "Nobody is waiting, so the other three will play on." The same page then says "Too few came for a sheet".

### For the owner to decide
Each of these follows NOTES.md, and I saw each happen. The first two are its open questions.

1. **One member can still take down every table.** Seven sit as four and three. One of the three withdraws two minutes before the start, and the seating lapses. The secretary is mailed, but if they miss that, the evening counts for nobody, and the next day their home page doesn't mention it.
2. **A stand-in may never get credit.** Hal doesn't come to table 2, and Ida is waiting. Once table 1 has handed in a sheet, withdrawing Hal is refused until that's removed, with its figures. Twelve hours after the start it's refused for good, and Ida is recorded as having waited.
3. **Someone can wait while all who sit owe less.** Five are seated ahead for March 2, where Ed waits, and March 9, where Di does. Di withdraws from March 2, and Ed takes her chair. She now owes 8 at March 9 and the other four owe 7, but she still waits. Seating March 9 before March 2 has Ed wait at both. The page warns of neither.
4. **A chair can go to someone who won't come.** If the first in line is disabled, they get the chair and no mail. If they were retired after the evening began, they get it and are mailed their table. The retire question had said that they're "taken off every coming evening", and the home page lists that one under "Coming evenings".
5. **An evening counts for two who couldn't play.** In bug 2, Ann and Bo each have one evening fewer to play.
6. **A waiting player is withdrawn by one press, with no question,** and can't get back on unless the secretary reopens the whole seating. The question about a seated player doesn't name them, so it won't show a secretary that they pressed the wrong row.
7. **A proposal can repeat every pairing, with no way to propose again.** Sixteen who owe nothing have proposals for March 9 and March 16, which come out the same. Once the first is confirmed, the second shows 24 repeat pairings. It isn't out of date, so the page offers only swaps and Confirm.
8. **A no-show's mark comes back.** Di is marked, the evening is reopened, and she's withdrawn. She turns up, and is signed up and seated. She's mailed her table, but is still a no-show, so the evening doesn't count for her.
9. **The reminder about a season's last sheets goes at midnight,** if the evening is on its last day and a later season exists. That was five hours after the start, with the sheet still missing.
10. **A newcomer can take over a record unnoticed.** Someone who joins as "weiss" and is let in with the name as it's filled in gets the record of Weiß, who has no account. The dialog doesn't say that the name matches anyone.
11. **A withdrawal isn't refused for being stale.** Two at a table of four are both told that the other three will play on. If both answers arrive together, the seating lapses with no warning. I showed this through the server's calls, and the gap on the page is one round trip.
