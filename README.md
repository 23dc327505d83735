# Counting the Passersby

An HTTP service that arranges students' short pedestrian counts to overlap, so that streets counted at different hours can still be compared. Students give their free hours and claim slots, and the service chooses the ones that link unconnected groups of streets or check weak links. The tutor gets relative traffic estimates, and the counts that disagree with the rest.

## Running it

    stet build
    TUTOR_NAME=tutor TUTOR_PASSWORD='a long password' tmp/main

It listens on `HOST` and `PORT` (127.0.0.1:8080), and keeps its data in `DATA` (data/). The tutor's account is made at the first start, and starting with a new name adds another tutor. With curl and jq, this sets up two streets and two students, and sends them out together:

```sh
api() { token=$1 path=$2; shift 2; curl -s "127.0.0.1:8080$path" -H "Authorization: Bearer $token" "$@"; }
tutor=$(curl -s 127.0.0.1:8080/login --json '{"name": "tutor", "password": "a long password"}' | jq -r .token)
api $tutor /streets --json '{"name": "High Street", "latitude": 52.011, "longitude": 4.358}'
api $tutor /streets --json '{"name": "The Quay", "latitude": 52.013, "longitude": 4.361}'

enroll() {
  api $tutor /invitations -X POST | jq --arg name $1 '{$name, password: "another long one", invitation}' |
    curl -s 127.0.0.1:8080/join --json @- | jq -r .token
}
ann=$(enroll ann) bo=$(enroll bo)
for student in $ann $bo; do
  api $student /free-hours -X PUT --json '{"spans": [{"start": "2040-05-01T12:00:00Z", "end": "2040-05-01T14:00:00Z"}]}'
done

ann_slot=$(api $ann /slots --json '{}' | jq -r .id)  # opens a round in High Street
bo_slot=$(api $bo /slots --json '{}' | jq -r .id)    # joins it on The Quay

# Each reports when they really counted. That has to be in the past, so these times are made up,
# and need confirming because they're far from the booking.
api $ann /slots/$ann_slot/count -X PUT --json '{"start": "2025-05-01T12:00:00Z", "end": "2025-05-01T12:10:00Z", "pedestrians": 240, "confirm_times": true}'
api $bo /slots/$bo_slot/count -X PUT --json '{"start": "2025-05-01T12:02:00Z", "end": "2025-05-01T12:12:00Z", "pedestrians": 60, "confirm_times": true}'
api $tutor /estimates
```

## The API

Bodies are JSON, times are RFC 3339, and a street, a slot or a person is named by its id. A refusal is `{"error": code, "message": text}`.

| Who | Route | What it does |
|-|-|-|
| Anyone | `POST /join` `{name, password, invitation}`, `POST /login` `{name, password}` | Returns a bearer `token`, which `POST /logout` ends |
| Student | `GET /streets` | Lists the streets |
| | `GET`, `PUT /free-hours` `{spans: [{start, end}]}` | Shows or replaces their free hours |
| | `GET /queue?street=&start=` | Offers up to 20 alternative slots, best first. Each has a `purpose`: `links_groups`, `checks_weak_link` or `opens_round`. Both filters are optional |
| | `POST /slots` `{street, start}` | Claims a slot. The service chooses whichever is left out, so `{}` takes the top of the queue |
| | `GET /slots`, `DELETE /slots/:id` | Lists their slots, or cancels one |
| | `PUT /slots/:id/count` `{start, end, pedestrians, confirm_times}` | Reports or corrects a count, with the times that it really ran. `confirm_times` is optional |
| | `POST /slots/:id/move-count` `{to}` | Moves a count to another of their slots, and lists their slots |
| Tutor | `POST /streets` `{name, latitude, longitude}`, `DELETE /streets/:id` | Adds or removes a street |
| | `PUT /streets/:id` `{name, latitude, longitude}` | Corrects a street, which keeps its id, slots and counts |
| | `POST /invitations` | Returns an `invitation` for one student |
| | `GET /people`, `GET /people/:person/slots`, `DELETE /people/:id` | Lists people or one's slots and counts, or removes a student |
| | `GET /estimates` | Lists the connected `groups`, and the `unlinked` streets, which get no figure |
| | `GET /comparison?street=&against=` | Gives the ratio of two streets' traffic, or 409 `not_linked` |
| | `GET /disagreements` | Lists up to 100 disagreements, worst first |
| | `PUT`, `DELETE /set-aside/:id` | Leaves a slot's count out of the survey, or puts it back |

**A street in the wrong place.** Once it's corrected, walks are measured to the new place. If that would leave any student two slots without time to walk between them, the answer is 409 `no_time_to_walk`, which names one such student and the starts of both slots, and nothing changes. That goes by the booked times, whether the slots are counted or not, and includes students who were removed. The student can cancel a slot that has no count, but the tutor can't override the refusal, so two counted slots can keep a street from its true place.

**A mistyped time.** A report or a correction that starts more than 30 minutes before or after its slot's start is refused with 409 `far_from_booking`, which gives the booked start. With `"confirm_times": true` it's accepted, however early or late. A smaller slip goes unnoticed, and can link a count with the wrong round. Counts that were stored before this check stay in use.

**A count in the wrong slot.** A move keeps the times and the number as they were reported, and doesn't check them against the bookings again. If the other slot has a count too, the two change places. Sending that twice would swap them back, so give a request that may be retried an `idempotency-key` header. A slot that's left empty can be reported or canceled. The answer is 404 if either slot isn't the student's or the first has no count, and else 409 `is_set_aside` if either count is set aside. A count can't be withdrawn.

**Estimates.** Each is a `value`, with a 95% interval from `low` to `high`. A street's `traffic` is relative to the geometric mean of its own group, so figures from different groups can't be compared. They come from a least-squares fit to the ratios of simultaneous counts, which assumes that all streets rise and fall together through the day, give or take 15%. A street with a rhythm of its own, such as one outside a school, shows up as a disagreement if it's counted often enough.

**Disagreements.** A count disagrees when it's more than three standard errors from what the others imply, which about one honest count in 370 is. Its `factor` says how many times too high it looks. A disagreement has several `suspects` when the data can't say which is wrong. A count in the only link between two sets of streets can't be checked.

**Limits.** A server holds one studio's survey, of 200 streets and 100 people, including any who were removed. Each person may have 200 slots, and 200 free hours at a time. A count lasts from a minute to an hour, and has at most 100,000 pedestrians. With 20,000 counts, in rounds of 100, slow/largest.py took about 1 s for the disagreements and 0.1 s for the queue, a claim, a street's correction or the estimates, in 115 MB.

Some places suit it less well:
- **Rivers.** It has no map, and allows 0.9 m/s along the straight line, which is 4.5 km/h on a route 40% longer. That's too little time across a river with few bridges.
- **Wide towns.** A student who can't reach a new street is sent to check a link in an open round, and not to open another. So with few free hours, some streets stay unlinked: twelve students with four hours each link fifty streets over 3 km, but not over 5 km.
- **Nearly empty streets.** Half a pedestrian is added to each count, so a street with under two a count looks busier than it is: by about 20% at 1, and 60% at 0.5. Its interval doesn't allow for that. Longer counts there help.

## What's proved, and what's only tested

The numbers are those of the rules in NOTES.md.

**Comparing streets (1 and 2).** Proved, from the stored rows to the reply:
- Two counts are linked exactly when their reported times share at least a minute, and neither is set aside.
- A comparison is given exactly when a chain of such counts connects the two streets. The estimates put two streets in one group exactly then too, and a street that's connected with no other is listed as unlinked, with no figure.
- Each suspect in a disagreement is a stored count that isn't set aside, with its real student, street, start and number.

The figures, their intervals, and which counts are blamed are only tested, against exact cases, a simulated town and quiet streets. So is that a count moves no ratio outside its own group.

**Slots (3 and 4).** Proved:
- Any two of a student's slots leave time to walk between their streets as they now stand, at 0.9 m/s along the straight line. A new slot also leaves time to walk to and from their real counts. Finding a street's place in meters, from its latitude and longitude, is only tested.
- Every slot lasts ten minutes from a quarter hour, and no two students have one street at times that overlap. No two of a student's counts overlap.
- Each offer in the queue is for a real street that nobody has then, and that the student can walk to and from. It has the street or the time that they named, and if they named no time, it's in their stored free hours, with 15 minutes' notice.
- If they name a time that's still to come, there's an offer whenever a street that they'd take is free and in reach. Within their limit of slots, a claim gets what the queue would put first at that moment, and the slot in its reply is the one that's saved.
- A slot with no count can always be canceled, and no other goes with it.
- A street's correction that passes the checks on its id and name is refused exactly when it would leave someone no time to walk. Otherwise the street is saved as given, its slots go to the new place, and nothing else changes. Those checks, and which student and slots a refusal names, are only tested.

Which times are offered when the student names none, and how useful the choices are, is only tested, in simulated studios of fifty streets and twelve students, up to 5 km wide, and of two students. So is joining up the free hours that a student sends.

**Counts and other saved data (5 to 7).** Proved:
- A report puts the times and the number that were sent in the slot that was named, and changes nothing else. A well-formed one is accepted exactly when the slot is the student's, and the count has ended (give or take a minute), overlaps none of their others, and either starts within 30 minutes of its booking or is confirmed.
- A move is accepted exactly when both slots are the student's, the first has a count, and neither is set aside. The two then exchange what they held, and nothing else changes, so no count is lost, copied or altered.
- A report, a move or a street's correction that's refused for one of the reasons above changes nothing.
- No route removes a count. All that one can do to a student's counts is report or correct one, or make one move, which leaves those that are set aside where they are.
- Only a student changes their own slots, counts and free hours, though the tutor may release their uncounted slots, clear their hours, and move a street with its slots. Only the tutor changes streets, invites or sets counts aside, and a street that has slots is never removed.

The last two of those are checked on every change as well, as are a slot's place and length, and that no two slots have the same street and start. The limits of 200 streets and 200 slots are checked on every change, and not proved. That accepted counts, moves and corrections survive crashes, disk faults and races is only tested, as is which refusal is given. That any other refusal changes nothing rests on the store, which discards its edits.

**Who sees what (5).** Proved:
- A student's queue, their list of slots, and the reply or refusal to a claim, a cancellation, a report or a move depend on the others' slots only as rule 5 allows. Changing the others' numbers, whose each slot is, or the times of a count that's set aside makes no difference (src/privacy.stet).
- The routes for estimates, comparisons, disagreements and setting aside need a staff caller.

Only tested: that only the tutor is staff, who may call the other routes, that those give nothing away, and that the queue doesn't show whose the free hours are. Nothing checks what the time that a reply takes might show.

**Where the proofs stop.** They cover the calls that return, and take the store and the sign-in on trust. What they say of replies is about the function that each handler calls. That the handler passes it the real caller and request, and sends its answer as JSON, is only tested. That slots are where their streets are, are regular and keep students apart is proved of a new server and of every change, and isn't checked for rows that an older version saved.
