# Counting the Passersby

An HTTP service that arranges students' short pedestrian counts to overlap, so that streets counted at different hours can still be compared. Students give their free hours and claim slots, and the service chooses the ones that link unconnected groups of streets or check weak links. The tutor gets relative traffic estimates, a ranked table for the map, the counts that disagree with the rest and those that nothing checks, and can have two streets counted again.

## Running it

    stet build
    TUTOR_NAME=tutor TUTOR_PASSWORD='a long password' tmp/main

It listens on `HOST` and `PORT` (127.0.0.1:8080), and keeps its data in `DATA` (data/). The tutor's account is made at the first start, and starting with a new name adds another tutor. With curl and jq, this sets up two streets and two students, and sends them out together:

```sh
api() { token=$1 path=$2; shift 2; curl -s "127.0.0.1:8080$path" -H "Authorization: Bearer $token" "$@"; }
tutor=$(curl -s 127.0.0.1:8080/login --json '{"name": "tutor", "password": "a long password"}' | jq -r .token)
api $tutor /streets --json '{"name": "High Street", "latitude": 52.011, "longitude": 4.358}'
api $tutor /streets --json '{"name": "The Quay", "latitude": 52.013, "longitude": 4.361}'

enroll() {
  api $tutor /invitations -X POST | jq --arg name $1 '{$name, password: "another long one", invitation}' |
    curl -s 127.0.0.1:8080/join --json @- | jq -r .token
}
ann=$(enroll ann) bo=$(enroll bo)
for student in $ann $bo; do
  api $student /free-hours -X PUT --json '{"spans": [{"start": "2040-05-01T12:00:00Z", "end": "2040-05-01T14:00:00Z"}]}'
done

ann_slot=$(api $ann /slots --json '{}' | jq -r .id)  # opens a round in High Street
bo_slot=$(api $bo /slots --json '{}' | jq -r .id)    # joins it on The Quay

# Each reports when they really counted. That has to be in the past, so these times are made up,
# and need confirming because they're far from the booking.
api $ann /slots/$ann_slot/count -X PUT --json '{"start": "2025-05-01T12:00:00Z", "end": "2025-05-01T12:10:00Z", "pedestrians": 240, "confirm_times": true}'
api $bo /slots/$bo_slot/count -X PUT --json '{"start": "2025-05-01T12:02:00Z", "end": "2025-05-01T12:12:00Z", "pedestrians": 60, "confirm_times": true}'
api $tutor /estimates
api $tutor /ranking --fail -o ranking.csv  # saves the table for the map
```

That comparison rests on one pair of counts, so the tutor has it counted again:

```sh
api $tutor /sole-links  # lists both counts
pair=$(api $tutor /sole-links | jq '.counts[0] | {street, against: .parted_from[0]}')
recount=$(api $tutor /recounts --json "$pair" | jq -r .id)  # open

ann_slot=$(api $ann /slots --json '{}' | jq -r .id)  # starts the recount, which is still open
bo_slot=$(api $bo /slots --json '{}' | jq -r .id)    # completes it
api $tutor /recounts  # booked

# The counts have to begin after the tutor asked, so these made-up ones are for the next minute.
sleep 1
minute=$(jq -n 'now | {start: todate, end: (. + 60 | todate), confirm_times: true}')
api $ann /slots/$ann_slot/count -X PUT --json "$(echo "$minute" | jq '.pedestrians = 25')"
api $bo /slots/$bo_slot/count -X PUT --json "$(echo "$minute" | jq '.pedestrians = 6')"
api $tutor /recounts    # done
api $tutor /sole-links  # none
api $tutor /recounts/$recount -X DELETE  # makes room for another, and the counts stay
```

## The API

Bodies are JSON, times are RFC 3339, and a street, a slot or a person is named by its id. A refusal is `{"error": code, "message": text}`.

| Who | Route | What it does |
|-|-|-|
| Anyone | `POST /join` `{name, password, invitation}`, `POST /login` `{name, password}` | Returns a bearer `token`, which `POST /logout` ends |
| Student | `GET /streets` | Lists the streets |
| | `GET`, `PUT /free-hours` `{spans: [{start, end}]}` | Shows or replaces their free hours |
| | `GET /queue?street=&start=` | Offers up to 20 alternative slots, best first. Each has a `purpose`: `completes_recount`, `starts_recount`, `links_groups`, `checks_weak_link` or `opens_round`. Both filters are optional |
| | `POST /slots` `{street, start}` | Claims a slot. The service chooses whichever is left out, so `{}` takes the top of the queue |
| | `GET /slots`, `DELETE /slots/:id` | Lists their slots, or cancels one |
| | `PUT /slots/:id/count` `{start, end, pedestrians, confirm_times}` | Reports or corrects a count, with the times that it really ran. `confirm_times` is optional |
| | `POST /slots/:id/move-count` `{to}` | Moves a count to another of their slots, and lists their slots |
| Tutor | `POST /streets` `{name, latitude, longitude}`, `DELETE /streets/:id` | Adds a street, or removes one and withdraws its recounts |
| | `PUT /streets/:id` `{name, latitude, longitude}` | Corrects a street, which keeps its id, slots and counts |
| | `POST /invitations` | Returns an `invitation` for one student |
| | `GET /people`, `GET /people/:person/slots`, `DELETE /people/:id` | Lists people or one's slots and counts, or removes a student |
| | `GET /estimates` | Lists the connected `groups`, and the `unlinked` streets, which get no figure |
| | `GET /ranking` | Gives a CSV table of `rank,street,latitude,longitude,percent,counts`, busiest first |
| | `GET /comparison?street=&against=` | Gives the ratio of two streets' traffic, or 409 `not_linked` |
| | `GET /disagreements` | Lists up to 100 disagreements, worst first |
| | `GET /sole-links` | Lists the `counts` whose setting aside would part two connected streets |
| | `POST /recounts` `{street, against}` | Asks for two streets to be counted together, and returns `{id, street, against, asked, status}` |
| | `GET /recounts`, `DELETE /recounts/:id` | Lists the `recounts`, oldest first, or withdraws one, which cancels no slot |
| | `PUT`, `DELETE /set-aside/:id` | Leaves a slot's count out of the survey, or puts it back |

**Streets' names.** A name has up to 120 characters, and is kept as typed. Names are compared without regard to case, outer spaces, U+200B or U+FEFF, and with any run of white space as one space. One that's then the same as another street's is refused with 409 `name_taken`. One that leaves nothing, or has a control character other than a tab, a carriage return or a line feed, is refused with 400. Streets that were stored before these checks stay as they are, but a correction is checked even if it keeps the name, so rename such a street to move it.

**A street in the wrong place.** Once it's corrected, walks are measured to the new place. If that would leave any student two slots without time to walk between them, the answer is 409 `no_time_to_walk`, which names one such student and the starts of both slots, and nothing changes. That goes by the booked times, whether the slots are counted or not, and includes students who were removed. The student can cancel a slot that has no count, but the tutor can't override the refusal, so two counted slots can keep a street from its true place.

**A mistyped time.** A report or a correction that starts more than 30 minutes before or after its slot's start is refused with 409 `far_from_booking`, which gives the booked start. With `"confirm_times": true` it's accepted, however early or late. A smaller slip goes unnoticed, and can link a count with the wrong round. Counts that were stored before this check stay in use.

**A count in the wrong slot.** A move keeps the times and the number as they were reported, and doesn't check them against the bookings again. If the other slot has a count too, the two change places. Sending that twice would swap them back, so give a request that may be retried an `idempotency-key` header. A slot that's left empty can be reported or canceled. The answer is 404 if either slot isn't the student's or the first has no count, and else 409 `is_set_aside` if either count is set aside. A count can't be withdrawn.

**Estimates.** Each is a `value`, with a 95% interval from `low` to `high`. A street's `traffic` is relative to the geometric mean of its own group, so figures from different groups can't be compared. They come from a least-squares fit to the ratios of simultaneous counts, which assumes that all streets rise and fall together through the day, give or take 15%. A street with a rhythm of its own, such as one outside a school, shows up as a disagreement if it's counted often enough.

**The ranking.** It has a row for each street. `percent` is its estimated traffic as a percentage of the busiest ranked street's, to one decimal place, and `counts` is how many of its counts are in use. Streets whose `percent` is written the same share a `rank`, as in 1, 2, 2, 4, and come in order of name, without regard to case. **Only the largest group is ranked,** which is the first in the estimates, since no chain connects the others with it. Every other street comes last, in order of name, with `rank` and `percent` empty. So an empty `percent` doesn't mean a quiet street: one that has counts may be the busiest of all, and counting it together with any ranked street, as a recount does, brings its whole group in.

The file is UTF-8 with no byte-order mark, so tell Excel that when you import it. Its lines end in CR LF, and its coordinates have six decimal places. A name is quoted if it has a comma, a double quote or a line break, and is otherwise as the tutor typed it, so a spreadsheet may take one that starts with `=` for a formula.

**Disagreements.** A count disagrees when it's more than three standard errors from what the others imply, which about one honest count in 370 is. Its `factor` says how many times too high it looks. That and its `standard_errors` are worked out with one suspect of each other disagreement left out, so one slip doesn't distort another's figures. A disagreement has several `suspects` when the data can't say which is wrong, and the list is in order of the first suspect's `standard_errors`, largest first. A count in the only link between two sets of streets can't be checked.

A 0 is listed where about seven or more should have passed, and never as too high. A round in which nobody passed contradicts nothing. So a count that's far too low can pass for a quiet hour, if its only partners saw just a pedestrian or two. On a street that usually sees none or one, a slip's figures are rough, and can shift when another slip is set aside.

Where a few wrong counts or a larger number would explain the same rounds, the few are blamed. That goes by a vote, which has its limits:
- **An honest count can be blamed** where most of its street's counts are wrong, or most of its round's. If two of three students report 0, the third is listed. Where just half are wrong, either half may be listed alone.
- It can be wrong in other tangles, such as slips that share both streets and rounds, a close vote among many counts, or a quiet street whose honest counts are far apart.

So if several counts of one street or round are listed, look at its others too before you set any aside.

**Sole links.** A count that two streets depend on for their connection is never checked by another chain, so it may be wrong without disagreeing. Each has its `slot`, `person`, `street`, `street_name` and real `start`. `pairs` is how many pairs of streets couldn't be compared without it, and `parted_from` has the streets that it links with directly and that its own would be parted from, in order of name. Most pairs come first, then the earliest start, then the street's name.

**Recounts.** Any two streets can be asked for, linked yet or not. The refusals, in order, are 404 for an unknown street, 400 `same_street`, 409 `already_asked` if that pair, either way round, has a recount that isn't done, and 409 if there are 200 already. The `status` follows the present slots and counts, so it can go back:
- `done`: a count of each street really started at or after `asked`, neither is set aside, and those two link directly.
- `booked`: it would be done if the slots with no count were counted as booked. One with no count an hour after its end no longer helps.
- `open`: otherwise.

For an open recount, the queue first offers to complete it, at a time when another student holds one of its streets, and then to start it, at a time when another student is free. NOTES.md has the exact order. **A start may find no partner:** the student who's free may never claim it, may hold another slot then, or may have no time to walk there. The recount then stays open, others may start it at other times, and the lone slot stays until its student counts or cancels it. A recount's counts are ordinary ones and set nothing aside, so read the disagreements again once it's done.

**Limits.** A server holds one studio's survey, of 200 streets, 200 recounts, done or not, and 100 people, including any who were removed. Each person may have 200 slots, and 200 free hours at a time. A count lasts from a minute to an hour, and has at most 100,000 pedestrians. With 20,000 counts, in rounds of 100, and 200 open recounts, slow/largest.py took about 2 s for the disagreements and 0.1 s for the queue, a claim, a street's correction, the estimates, the ranking, the sole links or the recounts, in 150 MB.

Some places suit it less well:
- **Rivers.** It has no map, and allows 0.9 m/s along the straight line, which is 4.5 km/h on a route 40% longer. That's too little time across a river with few bridges.
- **Wide towns.** A student who can't reach a new street is sent to check a link in an open round, and not to open another. So with few free hours, some streets stay unlinked: twelve students with four hours each link fifty streets over 3 km, but not over 5 km.
- **Nearly empty streets.** Half a pedestrian is added to each count, so a street with under two a count looks busier than it is: by about 20% at 1, and 60% at 0.5. Its interval doesn't allow for that. Longer counts there help.

## What's proved, and what's only tested

The numbers are those of the rules in NOTES.md. A count is *in use* unless it's set aside.

**Comparing streets (1 and 2).** Proved:
- Two counts are linked exactly when both are in use and their reported times share at least a minute.
- Two streets can be compared, and share a group in the estimates, exactly when a chain of links connects them. A street that's connected with no other is listed as unlinked, with no figure.

No figure is proved. The estimates and their intervals are only tested, against exact cases, a simulated town and quiet streets. So is that a count moves no ratio outside its own group.

**Disagreements (12 and 13).** Proved:
- Each suspect is a count in use, with its real student, street, start and number.
- Each disagreement's first suspect has no more `standard_errors` than that of the one before it.
- No suspect with 0 pedestrians has a `factor` above 1. That's checked on every call, and a disagreement that would have one is left out.

Which counts are blamed, and their figures, are only tested, against exact cases, drawn slips, a simulated town, quiet streets and nearly empty rounds.

**The ranking (1, 7, 10 and 11).** Proved of the rows, before they're written as text:
- Each street has exactly one row, with its present name and coordinates.
- Once any two streets are connected, exactly one whole group is ranked. A street that's connected with no other is never ranked.

Only tested: that the ranked group is the largest, the percentages, and the numbers of counts, all against the estimates. So is that streets with the same counts are tied. The CSV text is only tested too: its ranks, order and rounding, that each row is written once, and that no name spills into another cell or row. A separate CSV reader reads it back for that. The compiler checks that asking for the table saves nothing.

**Recounts and sole links (8 and 9).** Proved:
- Every recount is listed. It's `done` exactly when a count of one of its streets is linked with a count of the other, and both began at or after `asked`.
- A count is listed as a sole link exactly when setting it aside would part two connected streets. It has its real student, street and start.

Only tested: whether a recount that isn't done is `booked` or `open`, and a sole link's `pairs` and `parted_from`, all against plain models. So are the order of the sole links, what asking for a recount saves, and its refusals.

**Slots (3 and 4).** Proved:
- Any two of a student's slots leave time to walk between their streets as they now stand, at 0.9 m/s along the straight line. A new slot also leaves time to walk to and from their real counts. Turning a latitude and longitude into a place in meters is only tested.
- Every slot lasts ten minutes from a quarter hour, and no two students have one street at times that overlap. No two of a student's counts overlap.
- Each offer in the queue, for a recount or not, is for a real street that nobody has then, and that the student can walk to and from. It has any street or time that they named. If they named no time, it's in their free hours, with 15 minutes' notice.
- A student who names a time that's still to come gets an offer if any street is free and in reach then. If they name a street too, it has to be that one.
- A student with fewer than 200 slots who claims one gets what the queue would put first at that moment, and that's the slot that's saved.
- A slot with no count can always be canceled, and no other goes with it.
- A street's correction with a known id and a free name is refused exactly when it would leave someone no time to walk between their booked slots. Otherwise the street is saved, its slots go to the new place, and nothing else changes. The checks on the id and name, and which student and slots a refusal names, are only tested.

Which times are offered to a student who names none, and that any are, is only tested. So is how useful the choices are, in simulated studios of two students, and of twelve students and fifty streets up to 5 km apart. So is merging the free hours that a student sends. Which offers serve a recount, their order, and that recounts leave the queue's other times as they were, are tested against a plain model.

**Counts and other saved data (5 to 7).** Proved:
- A well-formed report is accepted exactly when the slot is the student's, and the count has ended (give or take a minute), overlaps none of their others, and either starts within 30 minutes of its booking or is confirmed. It puts the times and the number that were sent in that slot, and changes nothing else.
- A move is accepted exactly when both slots are the student's, the first has a count, and neither is set aside. The two then exchange what they held, and nothing else changes, so no count is lost, copied or altered.
- A report, a move or a street's correction that's refused for one of the reasons above changes nothing.
- No request removes a count, or moves one that's set aside. A request makes at most one report, correction or move of a student's counts.
- Nobody changes another person's slots, counts or free hours, except that the tutor may release uncounted slots, clear hours, and move a street with its slots.
- Only the tutor changes streets, makes invitations, sets counts aside, and asks for or withdraws recounts.
- A street that has slots is never removed.

The last four are also checked on every change. These are checked on every change, and not proved: the limits of 200 streets, 200 slots each and 200 recounts, that a recount's streets exist, and that a street is given a name that can be seen and told apart (14). It's only tested that accepted counts, moves and corrections survive crashes, disk faults and races, and which refusal is given. Any other refusal changes nothing because the store discards its edits.

**Who sees what (5).** Proved:
- What a student is told about slots doesn't depend on the others' numbers, on which of them has each slot, or on the real times of their counts that are set aside. That covers the queue, the list of slots, and the reply or refusal to a claim, a cancellation, a report or a move (src/privacy.stet).
- The routes for estimates, the ranking, comparisons, disagreements, sole links, recounts and setting aside are the tutor's alone.

The first of those is only part of rule 5, since it would still hold if a reply showed the others' free hours, or when a count was set aside. Only tested: that the queue doesn't show whose the free hours are, who may call the other routes, that those give nothing away, and that nobody joins without an invitation. Nothing checks what the time that a reply takes might show.

**Where the proofs stop.** These gaps apply to all of the above:
- **Requests and replies.** The proofs are about the function that each route calls. It's only tested that the route hands it the real caller and request, and sends back its answer faithfully. That includes the street, times and count that a reply shows for a slot.
- **The tutor.** To the proofs, that's anyone with the staff role. That no student has it is only tested.
- **The store and the sign-in** are taken on trust, as is that the store never gives two slots one id.
- **Failures.** Nothing proves that a request finishes, and doesn't panic or run out of time.
- **Older data.** The rules on slots are proved to hold on a new server, and to be kept by every change. Slots that an older version saved aren't checked against their streets or other students' slots.
