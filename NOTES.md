# Notes

## Open questions
SPEC.md is a brief, so these are decisions that the owner may want to change.

- **Who chooses a slot?** The brief has students claiming and the service choosing. A claim may name a street, a time, both or neither, and the service chooses whatever is left out.
- **How much overlap is "simultaneous"?** At least one minute. Less than that is within the error of two students' watches.
- **How long is a walk?** The service has no map. It allows 0.9 m/s along the straight line, which is 4.5 km/h on a route 40% longer. That's too little across a river with few bridges.
- **Is a count that disagrees left out of the estimates?** Only when the tutor sets it aside, since the data often can't say which of several counts is the wrong one.
- **How many studios?** One studio, with one survey, for each server.

## What must always hold
1. Two streets are compared only when a chain of simultaneous counts connects them.
2. A count made late links only with those it really overlapped.
3. Nobody is given slots without enough time to walk between them.
4. Nobody is credited with two counts at the same time, and no two students are sent to the same street at the same time.
5. Only I can report my counts, and only I and the tutor can see them. Only the tutor sees the results.
6. A count that the service has accepted is never lost.
