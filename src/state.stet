// The stored data, and the rules that every change to it has to pass.
import server/saved_state { Tx }
import server/store

// The name of an institution or a team, which is also its part of a URL.
pub type Name = Text
  where 1 <= it.size <= 64 and it.bytes.all(byte => byte is 'a'..='z' | '0'..='9' | '-'),
    "must be 1 to 64 lower-case letters, digits or hyphens"

// Shares are relative: 3 against 1 is three quarters.
pub type Shares = Int where 1 <= it <= 1_000_000

pub data Institution { shares: Shares }

pub type State { pub institutions: store.Table<Text, Institution> = store.Table() }
pub State is store.Tables

pub const database = saved_state.Database<State>.new()

pub const operator_role = 1

pub State is saved_state.Stored {
  keeps_members = true

  fn rules(before: State, after: State, edit tx: Tx) {
    // A new table won't compile until it's listed here.
    State { institutions } = after

    by_operator = tx.role >= operator_role
    tx.guard_rule(
      "only an operator changes an institution's shares",
      institutions.all_changes(before.institutions, (_, _, _) => by_operator),
    )

    tx.guard_rule(
      "there are at most 100 institutions",
      institutions.size() <= 100,
      message: "There are too many institutions.",
    )
  }
}
