// The stored data, and the rules that every change to it has to pass.
import unicode
import server/saved_state { Tx }
import server/store

pub const tutor_role = 1
pub const max_streets = 200
pub const max_people = 100

pub type StreetName = Text
  where it.char_count() <= 120 and not unicode.trim(it).is_empty(), "must have 1 to 120 characters"

pub type Latitude = F64 where -90.0 <= it <= 90.0
pub type Longitude = F64 where -180.0 <= it <= 180.0

// The coordinates are those of the spot where the counter stands.
pub data Street { name: StreetName, latitude: Latitude, longitude: Longitude }

pub data StreetIndexes { name: store.Index<Text> }

pub StreetIndexes is store.Indexes<Text, Street> {
  fn add_keys(edit self, _id: Text, street: Street) {
    @name.add_unique(unicode.name_key(street.name))
  }
}

pub data Invitation { expires: Moment }

pub type State {
  pub streets: store.Table<Text, Street, store.InMemory, StreetIndexes> = store.Table(),
  pub invitations: store.Table<[u8; 32], Invitation> = store.Table(),  // by the code's hash
}

pub State is store.Tables

pub const database = saved_state.Database<State>.new()

pub State is saved_state.Stored {
  keeps_members = true

  fn rules(before: State, after: State, edit tx: Tx) {
    // A new table won't compile until it's listed here.
    State { streets, invitations } = after
    is_tutor = tx.role >= tutor_role

    tutor_keeps_streets = streets.all_changes(before.streets, (_, _, _) => is_tutor)
    tx.guard_rule("only the tutor changes the streets", tutor_keeps_streets)

    tx.guard_rule(
      "there are at most 200 streets",
      streets.size() <= max_streets,
      message: "The survey has too many streets.",
    )

    tutor_invites =
      invitations.all_changes(before.invitations, (_, _, new) => new is none or is_tutor)
    tx.guard_rule("only the tutor invites people", tutor_invites)
  }
}
