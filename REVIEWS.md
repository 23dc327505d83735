# Reviews

## 2027-01-09, at f4799fa

Two bugs, both in figures that are only tested. Neither loses data or shows it to the wrong person.

### What was tried
All of it was against the built server, over HTTP.
- 25 random surveys with awkward names, partial overlaps and counts set aside, checked at each of 40 steps. The ranking and the sole links agreed with a separate model and with the estimates.
- 21 simulated studios of fifty streets and twelve students with scattered hours, claiming in turn or all at once, over 1.5 and 5 km. Each linked all fifty, and about 96% of the intervals held the truth.
- A slip (10 times, 100 times, or 0) in each of 571 counts in turn. It was listed 98% of the time, and no other count was ever blamed in its place.
- The edges of a walk, a count's length, the half hour from a booking and a recount's `asked`, and times from year 0 to year 10000.
- A stranger, a removed student and another student on each route that needs a sign-in, but for those that change only the caller's own slots, hours or session. Repeats with an idempotency key, twelve claims for one slot at once, and a kill during twelve students' reports.
- Data that two older versions saved, a data folder behind a link, a second server on it, and a journal that's cut short or replaced in use. Only the cut lost counts, and the server said so when it started.
- The limits, with staggered hour-long counts and 200 recounts. The disagreements took under 2 s, and each other route about 0.1 s. README.md's example runs as written.

### Bugs

**1. An honest count of 0 is listed as a disagreement, for being many times too high.**

Three students count these together, for ten minutes each time:

| Round | High Street | Mill Lane | Park Row |
|-|-|-|-|
| 1, 2 and 3 | 600 | 300 | 0 |
| 4, late in the evening | 20 | 10 | 0 |

- **Right answer:** `GET /disagreements` lists nothing. Every street is at exactly a thirtieth in round 4. README.md says that a count disagrees when it's three standard errors from what the others imply, and they imply 0. No count could be nearer, or lower.
- **What it did:** it listed Park Row's last 0 as the only suspect, with `factor` 29.0 ("times too high") and `standard_errors` 3.43.
- The street needn't be empty. Three rounds of 1000, 500 and 2, and then 10, 5 and 0, list that 0 with `factor` 18.7.
- It draws in other counts. With two streets, 600 and 6 and then 0 and 0 make all four suspects, and say that the 600 is 92 times too high. A round in which nobody passed can't contradict any ratio.
- It's well above README.md's one honest count in 370. With random honest counts around 600, 300 and 2, and every fourth round at a hundredth of that, 480 counts gave 27 disagreements, and 25 had a 0 that was "too high". Around 600, 300 and 0.2, with every fourth round at a thirtieth, they gave 24. README.md's warning about nearly empty streets covers only their estimates.

**2. Streets with identical counts can get different percentages and ranks.** This is rare and small, since it takes a percentage that's exactly halfway between two tenths.

Four students start at once. High Street has 112 in 15 minutes. Mill Lane, Park Row and The Quay, added in that order, each have 7 in 16 minutes.

- **Right answer:** each of the three is at exactly 6.25% (7.5/16 against 112.5/15). Whichever way that's rounded, they have one `percent`, share rank 2, and come in order of name.
- **What it did:** `GET /ranking` gave The Quay rank 2 with 6.3, and Mill Lane and Park Row rank 3 with 6.2.

### Gaps for the owner to decide
Each was tried, and does what README.md or NOTES.md says, or what follows from it. The likeliest to hurt come first.

1. **The ranking can leave out the busiest streets, and change which it ranks.** With High Street 2,400 and Mill Lane 1,200 in one round, and Park Row 5 and The Quay 3 in another, the first two are ranked. Once an alley is counted with the quiet pair, Park Row is rank 1 at 100.0, and High Street's cells are empty. This is the open question in NOTES.md.
2. **The ranking shows a guess as it shows a measurement.** High Street 600 and Mill Lane 300, and then Mill Lane 0 and Park Row 0, put Park Row at 50.0, though nobody was seen there. Its comparison's interval runs from 1% to 2,600%, but the table has no place for that. Likewise a tenfold slip in a sole link made its street rank 1 and shrank all the others, with no disagreement.
3. **The half pedestrian favors short counts.** A street with 0 in one minute is rank 1, and one with 20 in an hour is at 68.3. And in eight trials of a street with 0.2 a count, its interval never held the truth.
4. **A short count weakens the links that it overlaps.** After three rounds of 240 and 60, a round of 240 and 200 is listed, at 4.35 standard errors. If a third student counts another street for one minute of that round, nothing is listed. No page says this.
5. **A tutor can't be shut out.** No route changes a password or removes a tutor. After a start with a new tutor's name, the old one's token still gets the ranking, so a leaked password works for good.
6. **A street can be stuck in the wrong place.** A student's two counted slots, 15 minutes apart, block its correction even once both are set aside and the student is removed.
7. **A recount can be started with a partner who can't come.** The only other free student already held Park Row at that time. The start was offered, and the recount stayed open.
8. **Two repeats do harm.** A swap that's sent twice without an idempotency key is undone. Removing a student who is already removed withdraws the invitations that were made since.
9. **A time that's wrong by up to half an hour is accepted** without confirmation, and links with whoever counted then.
10. **A student who rejoins is a new person,** and was given The Quay for the time that their old account has High Street.
11. **Names in the table:** `=1+1` is written as it is, for a spreadsheet to run, and Église comes after Zuid.

The owner has already accepted the limits for rivers and wide towns. A walk of 269 m in five minutes is granted, whatever lies between. The three studios that were 5 km wide linked every street, with eight free hours each.

## 2027-01-09, a second review, at eaf189e

Two more bugs, both in the disagreements, and both need two wrong counts at once. The code is as it was for the review above, so that one's bugs stand too.

### What was tried
All of it was against the built server, over HTTP, and where the review above didn't look. The server's clock was never moved.
- Two wrong counts at once, in about 3,500 small surveys with exact numbers, and five at once, in 900 trials on studios that the queue planned. Also two students who swap streets.
- One slip at a time in studios with 8 to 20 slots each, some with counts up to four minutes late. Each of 800 was listed as a disagreement or a sole link, or overlapped no other count.
- Odd input: unknown, repeated and null fields, numbers such as `12.0` and `1e2`, time zones, a leap second, empty, backward and huge free hours, and odd names for people and streets.
- A stranger, another student and the tutor canceling, reporting and moving a student's slot. One idempotency key from two students and a stranger, a repeated invitation, and a token after its logout.
- The 101st person, a run of wrong passwords, and a start with a student's name as the tutor's, which gave them nothing.
- Writes that fail for lack of room, by a limit on file size, while six students report. They got 507, and a restart had exactly the counts that were accepted.

### Bugs

**1. Two counts that are too high go unlisted, and a larger number of honest ones are blamed instead.**

Three students count these together, for ten minutes each time. Park Row's last two counts have a 0 too many.

| Round | High Street | Mill Lane | Park Row |
|-|-|-|-|
| 1, 2 and 3 | 600 | 300 | 5 |
| 4 and 5 | 600 | 300 | 50 |

- **Right answer:** `GET /disagreements` lists the two 50s. SPEC.md promises "the counts that disagree with the rest", and the other thirteen agree exactly. If three against two is too close to call, README.md says that a disagreement then has several suspects, so the 50s would be among them.
- **What it did:** it gave three disagreements, each with one of the 5s as its only suspect, at 3.8 to 4.8 standard errors. Neither 50 is listed.
- A tutor who sets those three aside is left with no disagreement and no sole link. Park Row is then at 8.4%, with an interval from 6.0% to 11.8%, where the honest counts give 0.9%.
- It happens at four against two as well. With 3, 3, 3, 3, 300 and 300, all four 3s are listed, at 7 standard errors or more. Setting them aside ranks Park Row level with Mill Lane, at 50.0. With 1 five times and 300 twice, all five 1s are listed.
- With random honest counts in the five rounds above, and Park Row's last two multiplied by ten, it blamed an honest count of Park Row and neither slip in 22 of 100 trials. That was 18 with Park Row around 10, and 1 with it around 30.
- It happens within a round too. After four rounds of 600, 400, 30, 20 and 20, a round of 6,000, 4,000, 30, 20 and 20 lists the three honest counts, each alone, and neither slip.

**2. With two wrong counts, the first `factor` is far off, and the list isn't worst first.** The right counts are listed here, so this is smaller.

High Street has 600 and Mill Lane 300 in each of seven rounds. Park Row has 5 in the first five, and 500 in the last two.

- **Right answer:** README.md says that `factor` is how many times too high a count looks, and that the list is worst first. The two 500s are alike in every way, so they have one factor, of about 90.
- **What it did:** it listed one with `factor` 9.3, at 9.5 standard errors, and then the other with `factor` 91.0, at 16.5. So the first looks like one 0 too many, where it has two.
- The order is wrong for unlike slips too. Rounds of 400/200/100/300, 400/200/**10**/300 and 400/**800**/100/300 list the 800 first (3.5 times too high, 5.5 standard errors), and the 10 second (ten times too low, 6.0).
- With five slips in a studio, `standard_errors` was out of order in 132 of 500 trials.

### More gaps for the owner to decide
Each was tried, and follows from what README.md or NOTES.md says.

1. **A one-minute overlap takes a slip off both lists.** High Street 240 and Mill Lane 600, a slip for 60, are listed as sole links. Then a round of 240 and 60 is counted, with one student nine minutes late. Now there's no sole link and no disagreement, and Mill Lane is rank 1, though it has a quarter of the traffic. At eight minutes late, the disagreement is listed.
2. **An interval doesn't widen when its counts contradict each other.** Rounds of 240 and 60, and of 240 and 600, compare as 0.89, from 0.64 to 1.23. That holds neither round's ratio, and only `GET /disagreements` warns of it.
3. **Where most of a round is wrong, the honest count is the only suspect.** After four rounds of 600, 200 and 60, two students report 0 beside an honest 60. The 60 is listed as 694 times too high, and neither 0 is listed. Setting it aside does mend the estimates.
4. **Slots far in the future hold up a recount.** Two slots in 2072 made one `booked`. The queue stopped offering it to students who were free that afternoon, and asking again got `already_asked`. Nothing limits how far ahead a slot may be.
5. **A correction leaves no trace.** A student changed a 60 to a 6, and their slot then showed only the 6, with no sign that it had changed.
6. **The ranking's `counts` includes counts that link with nothing.** A street with one linked count and five made alone shows 6, though its percentage rests on one.
7. **One street can be added twice under names that look the same.** "High Street" was accepted again with two spaces, and again with a no-break space, as text pasted from a spreadsheet may have. A name of just a zero-width space was accepted too.
