// The stored data. guards.stet has the rules that every change to it has to pass.
import server/saved_state { Tx }
import server/store
import ./guards

// The name of an institution or a team, which is also its part of a URL.
pub type Name = Text
  where 1 <= it.size <= 64 and it.bytes.all(byte => byte is 'a'..='z' | '0'..='9' | '-'),
    "must be 1 to 64 lower-case letters, digits or hyphens"

// Shares are relative: 3 against 1 is three quarters.
pub type Shares = Int where 1 <= it <= 1_000_000

pub data Institution { shares: Shares }

pub data TeamId { institution: Text, name: Text }
pub TeamId is Ordered

// A team's shares divide its institution's part of the machine, and mean nothing outside it.
pub data Team { shares: Shares }

pub data TeamIndexes { institution: store.Index<Text> }

pub TeamIndexes is store.Indexes<TeamId, Team> {
  fn add_keys(edit self, id: TeamId, _team: Team) { @institution.add(id.institution) }
}

// A person's place as an institution's manager, or as a team's researcher. Its key ends with their
// member id.
pub data Seat { since: Moment }

pub data ManagerIndexes { member: store.Index<Text> }

pub ManagerIndexes is store.Indexes<(Text, Text), Seat> {
  fn add_keys(edit self, key: (Text, Text), _seat: Seat) { @member.add(key.1) }
}

pub data ResearcherIndexes { member: store.Index<Text> }

pub ResearcherIndexes is store.Indexes<(TeamId, Text), Seat> {
  fn add_keys(edit self, key: (TeamId, Text), _seat: Seat) { @member.add(key.1) }
}

pub type State {
  pub institutions: store.Table<Text, Institution> = store.Table(),
  pub teams: store.Table<TeamId, Team, store.InMemory, TeamIndexes> = store.Table(),
  pub managers: store.Table<(Text, Text), Seat, store.InMemory, ManagerIndexes> = store.Table(),
  pub researchers: store.Table<(TeamId, Text), Seat, store.InMemory, ResearcherIndexes> =
    store.Table(),
}

pub State is store.Tables

pub const database = saved_state.Database<State>.new()

pub const operator_role = 1

pub State is saved_state.Stored {
  keeps_members = true

  fn rules(before: State, after: State, edit tx: Tx) {
    // A new table won't compile until it's listed here, and then it needs a rule.
    State { institutions: _, teams: _, managers: _, researchers: _ } = after

    guards.guard_authority(before, after, edit tx)
    guards.guard_quotas(before, after, edit tx)
  }
}
