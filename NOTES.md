# Notes

## What must always hold
1. Two streets are compared only when a chain of simultaneous counts connects them.
2. A count made late links only with those it really overlapped.
3. Nobody holds slots without enough time to walk between the streets as they now stand, and nobody is offered such a slot, even for a recount.
4. Nobody is credited with two counts at the same time, and no two students are sent to the same street at the same time.
5. Only a count's own student can report, correct or move it, and only they and the tutor can see it. Only the tutor sees the ranking and the other results. From the queue, a claim or a refusal, for a recount or not, a student may learn just this of the others:
   - which streets are booked at which times, and whether each of those slots has a count
   - whether that count is set aside, and if not, when it really started and ended, and so which streets are linked
   - how many others are free at each quarter hour to come
   - which pairs of streets the tutor asked to have recounted, when, and the status of each.

   They never learn how many pedestrians another counted, or whose a slot, a count or a free hour is, though they may guess that from the times.
6. A count that the service has accepted is never lost, duplicated or withdrawn. It stays in its slot unless its student moves it to another of their own, and only a correction of that same count replaces it.
7. A refused request changes nothing, and neither does asking for the ranking.
8. A recount is done exactly while two counts in use, begun since the tutor asked, really link its two streets.
9. A count is listed as a sole link exactly when setting it aside would part two connected streets.
10. Every street has exactly one row in the ranking, and no name can spill into another cell or row.
11. Streets with the same counts at the same times have the same `percent` and rank.
12. The disagreements come worst first, by their first suspect's `standard_errors`.
13. A count of 0 is never said to be too high.
14. No street is given a name that's the same as another's, that can't be seen, or that has a control character other than a tab or a line break.

## Other rules

### The queue's order
- Completing an open recount comes first, then starting one, then joining a round to link two groups, then joining one to check a link, then opening a round. An offer that serves several purposes takes the best.
- A slot completes a recount if another student holds an uncounted slot in its other street at that time. The oldest recount comes first, then the earliest time.
- A slot starts a recount if neither street is taken then, another student is free, and the student holds no uncounted slot still to come in either street. The recount whose streets have the fewest such slots comes first, then the oldest, then the most others free, then the earliest time, then `street` before `against`.
- Outside recounts, a round with a lone counter is joined before a fuller one.
- While some streets are unlinked, a round opens outside the group of the count that's nearest in time, even if that means a later slot or fewer students free.
- A student who can't reach a new street is sent to check a link in an open round, and not to open another.
- A slot is still to come up to the moment that it starts. A student is free in the hours that they gave, even if they hold a slot then.
- The queue judges a link by how many counts make it, and the minutes that they shared. It doesn't use their numbers, so it can't tell that a link between two quiet streets is weaker than one between two busy ones.
- The queue assumes that claimed slots will be counted as booked. One with no count an hour after its end is planned again, but can still be reported or canceled.

### Slots and counts
- A student who names a time needn't have given it as a free hour, and needn't have a partner.
- A student who has 200 slots still sees offers, but can't claim them.
- Neither new free hours nor a late count cancel a slot that a student already holds. A slot can't be canceled while it has a count.
- A count is refused first if it hasn't ended, then if it overlaps another of that student's, and then with 409 `far_from_booking`, which gives the booked start. Counts that were stored before that last check stay in use.
- A confirmation isn't remembered, so each correction of a count that's far from its booking needs its own, even if only the number changes.
- A student's two counts are accepted even with no time to walk between them, since they may have cycled.
- A count that's set aside stays so when it's corrected.
- A move keeps a count's times and number, and doesn't check them against the bookings again. A slot that it leaves empty can be reported or canceled. It's refused with 404 if either slot isn't the student's or the first has no count, and else with 409 `is_set_aside`.

### Results
- A count that disagrees stays in the estimates until the tutor sets it aside, since the data often can't say which of several counts is wrong.
- A count of 0 still links, with a wide interval. The estimates trust a count by the number that's expected there and then, and not by the number that it saw, so a wrong 0 moves them as any other wrong count does.
- A `factor` compares a count with the others after half a pedestrian is added to each, so a 0 has one above 0, and a slip on a nearly empty street has one that's too small.
- A suspect's `factor` and `standard_errors` are worked out with one suspect of each other disagreement left out, so one slip doesn't distort another's figures.
- Two counts of one street at one time check each other, but connect no streets.
- The estimates list first the group with the most streets, or of two such, the one with the street that was added first. That's the group that's ranked.
- Each sole link has its `slot`, `person`, `street`, `street_name` and real `start`. The most `pairs` come first, then the earliest start, then the street's name.
- Streets that share a rank, unranked streets and those in `parted_from` come in order of name. Names are ordered as they're compared, so without regard to case or spacing, and then by code point.
- The ranking's lines end in CR LF, and a name is quoted only if it has a comma, a double quote, a carriage return or a line feed.
- A `percent` has one decimal place, and an exact half may be rounded either way. A coordinate has six, and no minus sign if it rounds to zero.
- A ratio too large for a float is sent as `"Infinity"`.

### Recounts
- A recount is refused first with 404 for an unknown street, then with 400 `same_street`, then with 409 `already_asked` if that pair, either way round, has one that isn't done, and then with 409 if there are 200 already.
- A slot with no count helps to make a recount booked until an hour after its end. It doesn't matter whose the slots are, so a student's late count can make it booked along with their own next slot.
- A recount that was done can be open again beside a later one for the same pair, and the same two counts then settle both.

### Streets and people
- A street's name is kept as typed. Names are compared without regard to case, outer spaces, U+200B or U+FEFF, and with any run of white space as one space. One that's then the same as another street's is refused with 409 `name_taken`. One that leaves nothing, or has a control character that rule 14 forbids, is refused with 400.
- A street's correction is refused for an unknown street first, then for its name, even if that's unchanged, and then with 409 `no_time_to_walk`. The walk goes by the booked times, whether the slots are counted or not, and includes students who were removed.
- An invitation works once, for a week. Removing a student withdraws every unused invitation, and releases their uncounted slots and free hours. Their name stays taken.
- The tutor may claim and count like a student, and can't be removed. There's no password reset: a student who forgets theirs is removed and invited again, and their new slots and counts aren't checked against the old ones.
