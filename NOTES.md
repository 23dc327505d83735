# Notes

## Open questions
- **May a street that was stored with a look-alike or invisible name be moved without being renamed?** The rules on names go for every correction, so for now it's refused until the name is mended, or its look-alike's is.

## What must always hold
1. Two streets are compared only when a chain of simultaneous counts connects them.
2. A count made late links only with those it really overlapped.
3. Nobody holds slots without enough time to walk between the streets as they now stand.
4. Nobody is credited with two counts at the same time, and no two students are sent to the same street at the same time.
5. Only I can report, correct or move my counts, and only I and the tutor can see them. Only the tutor sees the results. From the queue, a claim or a refusal, a student may learn just this of the others:
   - which streets are booked at which times, and whether each of those slots has a count
   - whether that count is set aside, and if not, when it really started and ended, and so which streets are linked
   - how many others are free at each quarter hour to come
   - which pairs of streets the tutor asked to have recounted, when, and the status of each.

   They never learn how many pedestrians another counted, or whose a slot, a count or a free hour is, though they may guess that from the times.
6. A count that the service has accepted is never lost, duplicated or withdrawn. It stays in its slot unless its student moves it to another of their own, and only a correction of that same count replaces it.
7. A refused request changes nothing.
8. A recount is done exactly while two counts in use, begun since the tutor asked, really link its two streets.
9. A count is listed as a sole link exactly when setting it aside would part two connected streets.
10. No recount sends anyone where they have no time to walk, or shows a student another's numbers or whose a slot is.
11. Every street has exactly one row in the ranking, and no name can spill into another cell or row.
12. Only the tutor gets the ranking, and asking for it changes nothing.
13. The disagreements come worst first, by their first suspect's `standard_errors`.
14. A count of 0 is never said to be too high.
15. Streets with the same counts at the same times have the same `percent` and rank.
16. No street is given a name that's the same as another's, that can't be seen, or that has a control character other than a tab or a line break.

## Other rules
- A slot lasts ten minutes and starts on a quarter hour. A student who names a time needn't have given it as a free hour, and needn't have a partner.
- A student who has 200 slots still sees offers, but can't claim them.
- When the service chooses the time, it gives at least 15 minutes' notice.
- The queue puts completing an open recount first, then starting one, then joining a round to link two groups, then joining one to check a link, then opening a round. An offer that serves several purposes takes the best. Outside recounts, a round with a lone counter is joined before a fuller one.
- A slot completes a recount if another student holds an uncounted slot in its other street at that time. The oldest recount comes first, then the earliest time.
- A slot starts a recount if neither street is taken then, another student is free, and the student holds no uncounted slot still to come in either street. The recount whose streets have the fewest such slots comes first, then the oldest, then the most others free, then the earliest time, then `street` before `against`.
- A slot is still to come up to the moment that it starts. A student is free in the hours that they gave, even if they hold a slot then.
- While some streets are unlinked, a round opens outside the group of the count that's nearest in time, even if that means a later slot or fewer students free.
- The queue judges a link by how many counts make it, and the minutes that they shared. It doesn't use their numbers, so it can't tell that a link between two quiet streets is weaker than one between two busy ones.
- The queue assumes that claimed slots will be counted as booked. One with no count an hour after its end is planned again, but can still be reported or canceled.
- A recount is booked if it isn't done, but would be if the slots that the queue still expects were counted as booked. That doesn't ask whose they are, so a student's late count can make it booked along with their own next slot.
- Recounts that are done count toward the limit of 200, until they're withdrawn. One that was done can be open again beside a later one for the same pair, and the same two counts then settle both.
- A new slot has to be within walking time of the student's other slots, and of when they really counted. A late count doesn't cancel a slot that they already hold.
- A count is accepted if it has ended (give or take a minute), overlaps none of that student's others, and either starts within 30 minutes of its slot's start or is confirmed. Its refusals come in that order.
- A confirmation isn't remembered, so each correction of a count that's far from its booking needs its own, even if only the number changes.
- A student's two counts are accepted even with no time to walk between them, since they may have cycled.
- A student may correct a count, and it stays set aside if it was. A slot can't be canceled while it has a count.
- A count that disagrees stays in the estimates until the tutor sets it aside, since the data often can't say which of several counts is wrong.
- Half a pedestrian is added to each count, so a count of 0 still links, with a wide interval.
- The estimates trust a count by the number that's expected there and then, and not by the number that it saw. So a wrong 0 moves them as any other wrong count does, until it's set aside.
- A `factor` compares a count with the others after half a pedestrian is added to each, so a 0 has one above 0, and a slip on a nearly empty street has one that's too small.
- Two counts of one street at one time check each other, but connect no streets.
- The ranking is of the group that the estimates list first: the one with the most streets, or of two such, the one with the street that was added first. A street that's connected with no other is never ranked, even if it's the only one counted.
- The ranking and the sole links order names as they're compared, so without regard to case or spacing, and then by code point. A line break in a name is a carriage return or a line feed.
- A percentage that's exactly halfway between two tenths may be rounded either way.
- A coordinate that rounds to zero has no minus sign in the ranking.
- A ratio too large for a float is sent as `"Infinity"`.
- New free hours replace the old ones, and cancel no slots.
- A street's correction is refused for an unknown street first, then for its name, and then for a walk.
- A street can be removed only while it has no slots, and its recounts go with it.
- An invitation works once, for a week. Removing a student withdraws every unused invitation, and releases their uncounted slots and free hours. Their name stays taken.
- The tutor may claim and count like a student, and can't be removed. There's no password reset: a student who forgets theirs is removed and invited again, and their new slots and counts aren't checked against the old ones.
