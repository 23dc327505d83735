# Counting the Passersby

This HTTP service helps a design studio find out which streets are the busiest, from ten-minute counts of pedestrians that students make in their free hours.

A count at noon can't be compared with one at dusk, but two counts that are made together give a ratio. So the service sends students out in *rounds*, to different streets at the same time. Two counts are *linked* if they really shared at least a minute, and two streets can be compared once a chain of links *connects* them. The tutor gets a ranked table of the streets, and is shown which counts to doubt.

## Running a survey

Build the server and start it:

    stet build
    TUTOR_NAME=tutor TUTOR_PASSWORD='a long password' tmp/main

The first start makes the tutor's account. Choose the password with care, since it can't be changed. The server listens on `HOST` and `PORT` (127.0.0.1:8080), and keeps its data in `DATA` (data/).

This is a whole survey of two streets, to run in another terminal with curl and jq:

```sh
api() { token=$1 route=$2; shift 2; curl -s "127.0.0.1:8080$route" -H "Authorization: Bearer $token" "$@"; }

# The tutor logs in and adds the streets.
tutor=$(curl -s 127.0.0.1:8080/login --json '{"name": "tutor", "password": "a long password"}' | jq -r .token)
api $tutor /streets --json '{"name": "High Street", "latitude": 52.011, "longitude": 4.358}'
api $tutor /streets --json '{"name": "The Quay", "latitude": 52.013, "longitude": 4.361}'

# Each student joins by an invitation, and gives their free hours.
enroll() {
  api $tutor /invitations -X POST | jq --arg name $1 '{$name, password: "another long one", invitation}' |
    curl -s 127.0.0.1:8080/join --json @- | jq -r .token
}
ann=$(enroll ann) bo=$(enroll bo)
for student in $ann $bo; do
  api $student /free-hours -X PUT --json '{"spans": [{"start": "2040-05-01T12:00:00Z", "end": "2040-05-01T14:00:00Z"}]}'
done

# They claim the slots that the service chooses. Ann gets High Street, and Bo joins her round on The Quay.
ann_slot=$(api $ann /slots --json '{}' | jq -r .id)
bo_slot=$(api $bo /slots --json '{}' | jq -r .id)

# Each reports when they really counted. That has to be in the past, so these times are made up,
# and need confirming because they're far from the booking.
api $ann /slots/$ann_slot/count -X PUT --json '{"start": "2025-05-01T12:00:00Z", "end": "2025-05-01T12:10:00Z", "pedestrians": 240, "confirm_times": true}'
api $bo /slots/$bo_slot/count -X PUT --json '{"start": "2025-05-01T12:02:00Z", "end": "2025-05-01T12:12:00Z", "pedestrians": 60, "confirm_times": true}'

# The tutor saves the table for the studio's map.
api $tutor /ranking --fail -o ranking.csv
echo; cat ranking.csv
```

It ends with this table, in which The Quay has about a quarter of High Street's traffic:

```csv
rank,street,latitude,longitude,percent,counts
1,High Street,52.011000,4.358000,100.0,1
2,The Quay,52.013000,4.361000,25.2,1
```

That rests on one pair of counts. Before you trust a real table, read the disagreements and the sole links, ask for recounts where you have doubts, and set aside the counts that are wrong. A count is *in use* unless it's set aside.

## Reading the results

**The ranking** has a row for each street, with the busiest first. `percent` is its estimated traffic as a percentage of the busiest ranked street's, and `counts` is how many of its counts are in use. Streets whose `percent` is written the same share a `rank`, as in 1, 2, 2, 4. Only the largest group of connected streets is ranked, and the others come last, with `rank` and `percent` empty. Such a street may be the busiest of all, and counting it together with any ranked street brings its whole group in. The file is UTF-8 with no byte-order mark, so tell Excel that when you import it.

**The estimates** give each street's `traffic` as a `value`, with a 95% interval from `low` to `high`. It's relative to the geometric mean of its own group, so figures from different groups can't be compared. They come from a least-squares fit to the ratios of simultaneous counts.

**A disagreement** is a count that's more than three standard errors from what the others imply, as about one honest count in 370 is. Its `factor` says how many times too high it looks. A disagreement has several `suspects` when the data can't say which is wrong, and the worst disagreement comes first. A 0 is listed where about seven or more should have passed, and never as too high.

**A sole link** is a count that two streets depend on for their connection. No other chain checks it, so it may be wrong without disagreeing. `pairs` is how many pairs of streets couldn't be compared without it, and `parted_from` has the streets that it links with directly and that its own would be parted from.

**A recount** asks for any two streets to be counted together, and the queue offers that before anything else. It's `done` when a count of each, in use and begun since the tutor asked, links with the other. It's `booked` if the slots that are still expected would do that, and otherwise it's `open`. The status follows the slots and counts, so it can go back. A recount sets nothing aside, so read the disagreements again once it's done.

## Putting a mistake right

- **The tutor can correct a street's name or place,** and it keeps its slots and counts. Walks are then measured to the new place. If that would leave a student no time to walk between two slots, the correction is refused, and the reply names the student and the slots.
- **A student can correct a count** by reporting it again. A count that starts more than 30 minutes from its slot's start is refused as a likely typing mistake, unless it's sent with `"confirm_times": true`.
- **A student can move a count to another of their slots,** unless either is set aside. If both have counts, the two change places. Sending that twice would swap them back, so give a request that may be retried an `idempotency-key` header.
- **Nobody can withdraw a count,** but the tutor can set it aside, and put it back later.

## Limits

**Size.** A server holds one studio's survey, with up to 200 streets, 200 recounts, done or not, and 100 people, including any who were removed. Each person may have 200 slots, and 200 free hours at a time. A street's name has up to 120 characters. A count lasts from a minute to an hour, and has at most 100,000 pedestrians. At these limits, slow/largest.py took about 2 s for the disagreements and 0.1 s for each other costly request, in 150 MB.

**Accounts.** A tutor's password can't be changed, even by starting the server with a new one. Starting it with a new name adds another tutor, but that doesn't shut out the first.

**Streets and walks.**
- The service has no map. It allows 0.9 m/s along the straight line, which is 4.5 km/h on a route 40% longer. That's too little time across a river with few bridges.
- In a wide town with few free hours, some streets stay unconnected. Twelve students with four hours each connect fifty streets over 3 km, but not over 5 km.
- The tutor can't override a refusal to move a street, and a counted slot can't be canceled, so two counted slots can keep a street from its true place.
- A street that an older version stored with a look-alike or invisible name has to be renamed to be moved.

**The figures.**
- They assume that all streets rise and fall together through the day, give or take 15%. A street with a rhythm of its own, such as one outside a school, shows up as a disagreement if it's counted often enough.
- Half a pedestrian is added to each count, so a street with under two a count looks busier than it is: by about 20% at 1, and 60% at 0.5. Its interval doesn't allow for that. Longer counts there help.
- An interval doesn't widen when its counts contradict each other. Only the disagreements warn of that.
- The ranking has no intervals, so it shows a figure that rests on two 0s like any other. Its `counts` includes counts that link with nothing.
- A time that's mistyped by half an hour or less goes unnoticed, and can link a count with the wrong round.
- The ranking has each name as it was typed, so a spreadsheet may take one that starts with `=` for a formula.

**Finding wrong counts.**
- A second round that overlaps by only a minute can take a slip off the sole links without making it a disagreement. A one-minute count weakens the other links of its round, which can hide a slip too.
- A round in which nobody passed contradicts nothing. So a count that's far too low can pass for a quiet hour, if its only partners saw just a pedestrian or two.
- On a street that usually sees none or one, a slip's figures are rough, and can shift when another slip is set aside.
- The blame goes by a vote, so an honest count can be blamed where most of its street's counts are wrong, or most of its round's. Where just half are wrong, either half may be listed alone. The vote can also go wrong if it's close, if slips share both streets and rounds, or if a quiet street's honest counts are far apart. So if several counts of one street or round are listed, look at its others before you set any aside.

**Recounts.**
- A student who starts a recount may find no partner. It then stays open, others may start it at other times, and the lone slot stays until its student counts or cancels it.
- Slots far in the future keep a recount `booked`, and the queue doesn't offer it until one of them is canceled.

## The API

Bodies are JSON, times are RFC 3339, and a street, a slot or a person is named by its id. A refusal is `{"error": code, "message": text}`. NOTES.md has the finer rules, such as the queue's order and which refusal is given.

| Who | Route | What it does |
|-|-|-|
| Anyone | `POST /join` `{name, password, invitation}`, `POST /login` `{name, password}` | Returns a bearer `token`, which `POST /logout` ends |
| Student | `GET /streets` | Lists the streets |
| | `GET`, `PUT /free-hours` `{spans: [{start, end}]}` | Shows or replaces their free hours |
| | `GET /queue?street=&start=` | Offers up to 20 alternative slots, best first. Each has a `purpose`: `completes_recount`, `starts_recount`, `links_groups`, `checks_weak_link` or `opens_round`. Both filters are optional |
| | `POST /slots` `{street, start}` | Claims a slot. The service chooses whichever is left out, so `{}` takes the top of the queue |
| | `GET /slots`, `DELETE /slots/:id` | Lists their slots, or cancels one |
| | `PUT /slots/:id/count` `{start, end, pedestrians, confirm_times}` | Reports or corrects a count, with the times that it really ran. `confirm_times` is optional |
| | `POST /slots/:id/move-count` `{to}` | Moves a count to another of their slots, and lists their slots |
| Tutor | `POST /streets` `{name, latitude, longitude}`, `DELETE /streets/:id` | Adds a street, or removes one that has no slots and withdraws its recounts |
| | `PUT /streets/:id` `{name, latitude, longitude}` | Corrects a street |
| | `POST /invitations` | Returns an `invitation` for one student |
| | `GET /people`, `GET /people/:person/slots`, `DELETE /people/:id` | Lists people or one's slots and counts, or removes a student |
| | `GET /ranking` | Gives the ranked table as CSV |
| | `GET /estimates` | Lists the connected `groups`, and the `unlinked` streets, which get no figure |
| | `GET /comparison?street=&against=` | Gives the ratio of two streets' traffic, or 409 `not_linked` |
| | `GET /disagreements` | Lists up to 100 disagreements |
| | `GET /sole-links` | Lists the `counts` that are sole links |
| | `POST /recounts` `{street, against}` | Asks for a recount, and returns `{id, street, against, asked, status}` |
| | `GET /recounts`, `DELETE /recounts/:id` | Lists the `recounts`, oldest first, or withdraws one, which cancels no slot |
| | `PUT`, `DELETE /set-aside/:id` | Sets a slot's count aside, or puts it back |

## What's proved, and what's only tested

What's proved holds for every input, and what's tested holds for the cases that were tried. `stet prove --thorough` checks the first, and `stet test --thorough --scripts` the second. The numbers below are those of the rules in NOTES.md.

**Comparing streets (1 and 2).** It's proved that two counts are linked exactly when both are in use and their reported times share a minute. It's also proved that two streets can be compared, and share a group, exactly when a chain of links connects them. No figure is proved: the estimates and their intervals are only tested, against exact cases and simulated towns.

**The ranking (7, 10 and 11).** It's proved that each street has exactly one row, with its present name and place. It's also proved that exactly one whole group is ranked once any two streets are connected, and never a street alone. That the group is the largest, the percentages, the ties, the numbers of counts and the CSV text are only tested. The compiler checks that asking for the table saves nothing.

**Disagreements (12 and 13).** It's proved that each suspect is a real count in use, and that the worst disagreement comes first. That no 0 is said to be too high is checked on every call. Which counts are blamed, and their figures, are only tested.

**Recounts and sole links (8 and 9).** It's proved that every recount is listed, and is `done` exactly when two counts that began since it was asked for link its streets. It's also proved that a count is listed as a sole link exactly when setting it aside would part two connected streets. The choice between `booked` and `open`, a recount's refusals, and the sole links' order, `pairs` and `parted_from` are only tested.

**Slots (3 and 4).** These are proved:
- Any two of a student's slots leave time to walk between their streets as they now stand, and a new slot leaves time to walk to and from their real counts. Turning coordinates into meters is only tested.
- Every slot lasts ten minutes from a quarter hour. No two students have one street at once, and no two of a student's counts overlap.
- Each offer is for a real street that's free then and in reach, and has any street or time that the student named. If they named no time, it's in their free hours, with 15 minutes' notice. If they named one that's still to come, they get an offer whenever there's such a street.
- A student with fewer than 200 slots who claims one gets what the queue would put first. A slot with no count can always be canceled, and no other goes with it.
- A street's correction with a known id and a free name is refused exactly when it would leave someone no time to walk. Otherwise the street and its slots move, and nothing else changes.

The queue's order, which times it offers, which offers serve a recount, and how useful they are, are only tested. So is merging the free hours that a student sends.

**Counts and other saved data (5 to 7, and 14).** These are proved:
- A well-formed report is accepted exactly when the slot is the student's, and the count has ended (give or take a minute), overlaps none of their others, and is near its booking or confirmed. It changes only that slot's count.
- A move is accepted exactly when both slots are the student's, the first has a count, and neither is set aside. The two exchange what they held, and nothing else changes.
- A report or a move that's refused for one of those reasons changes nothing, and neither does a street's correction that's refused for a walk.
- No request removes a count, moves one that's set aside, or removes a street that has slots.
- Nobody changes another person's slots, counts or free hours, except that the tutor may release uncounted slots, clear hours, and move a street with its slots. Only the tutor changes streets, makes invitations, sets counts aside, and asks for or withdraws recounts.

Some rules aren't proved, but are checked on every change: the limits on streets, slots and recounts, that a recount's streets exist, and that a street's name can be seen and told apart. Which refusal is given, and that accepted changes survive crashes, disk faults and races, are only tested. Any other refusal changes nothing because the store discards its edits.

**Who sees what (5).** It's proved that the routes for results, recounts and setting aside are the tutor's alone. It's also proved that what a student is told about slots doesn't depend on the others' numbers, on which of them has each slot, or on the times of their counts that are set aside. The rest of the rule is only tested, such as that the queue doesn't show whose the free hours are, who may call the other routes, and that nobody joins without an invitation. Nothing checks what the time that a reply takes might show.

**Where the proofs stop.** They're about the function that each route calls. It's only tested that the route hands it the real caller and request, that its answer is sent back faithfully, and that no student has the tutor's role. The store and the sign-in are taken on trust, as is that no two slots get one id. Nothing proves that a request finishes without a panic, and slots that an older version saved aren't checked against their streets or other students' slots.
