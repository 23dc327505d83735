// The order of a student's queue, whose rules are in NOTES.md.
//
// Offers go first by their purpose. Those with the same purpose go by the fields of its record,
// from the first to the last, and the lower value wins. If they still tie, the street that was
// added first does.
import json { Json }

// In order, from the most useful.
pub type Purpose =
  | completes_recount  // It joins a student who is in the other street of an open recount.
  | starts_recount     // It's the first slot of an open recount, for another student to join.
  | links_groups       // It joins a round whose streets this one isn't connected with.
  | checks_weak_link   // It joins a round whose streets this one is the least sure against.
  | opens_round        // It's the first slot at its time, for others to join.

pub Purpose is Json

pub data CompletesRecount is Ordered {
  recount: Size,  // Its position among the open recounts, so the oldest wins.
  start: Moment,
}

pub data StartsRecount is Ordered {
  slots_to_come: Size,  // Anyone's in the recount's two streets, that have no count.
  recount: Size,
  others_free: Most,
  start: Moment,
  is_against: Bool,  // It's in the recount's second street.
}

pub data LinksGroups is Ordered {
  has_several_partners: Bool,  // A lone partner's count is wasted unless someone joins it.
  group_size: Most,            // Of the group that it brings in.
  start: Moment,
}

pub data ChecksWeakLink is Ordered {
  has_several_partners: Bool,
  variance: Most,  // Of its street against the partners', on average.
  start: Moment,
}

pub data OpensRound is Ordered {
  // Its street is already connected with the count that's nearest in time. Whoever joins may come
  // from there, with no time to walk anywhere else, so only a round in another group is sure to
  // link two groups.
  stays_in_group: Bool,
  others_free: Most,

  // While there are streets to connect, this is the size of the street's group, since a larger one
  // keeps the chains short. After that it's the street's variance, so the least well known wins.
  need: Most,
  start: Moment,
}

// An amount of which more wins.
pub type Most is Ordered { negated: F64 }

pub fn Most.new(amount: F64) -> Most { Most { negated: -amount } }

pub type Priority =
  | completes_recount(CompletesRecount)
  | starts_recount(StartsRecount)
  | links_groups(LinksGroups)
  | checks_weak_link(ChecksWeakLink)
  | opens_round(OpensRound)

pub fn Priority.purpose(self) -> Purpose {
  match self {
    :completes_recount(_) => :completes_recount
    :starts_recount(_) => :starts_recount
    :links_groups(_) => :links_groups
    :checks_weak_link(_) => :checks_weak_link
    :opens_round(_) => :opens_round
  }
}

pub fn Priority.beats(self, other: Priority) -> Bool {
  match (self, other) {
    (:completes_recount(a), :completes_recount(b)) => a < b
    (:starts_recount(a), :starts_recount(b)) => a < b
    (:links_groups(a), :links_groups(b)) => a < b
    (:checks_weak_link(a), :checks_weak_link(b)) => a < b
    (:opens_round(a), :opens_round(b)) => a < b
    else => Int(@purpose()) < Int(other.purpose())
  }
}
