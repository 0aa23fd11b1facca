// The stored data, and the rules that every change to it has to follow.
import error
import server/saved_state { Tx }
import server/store
import ./access { Role }
import ./standard { Limits }

const code_characters = ascii_set_where(c => c is 'a'..='z' | '0'..='9' | '-' | '_' | '.')

// What the laboratory calls an area, a station, a sample or a closure rule. It goes in paths, and
// has no capitals so that one thing can't be entered under two spellings.
pub type Code = Text
  where is_code(it), "must be 1 to 64 of a-z, 0-9, '-', '_' and '.', and not begin with '.'"

fn is_code(text: Str) -> Bool {
  1 <= text.size <= 64 and text.skip(0, code_characters) == text.size and not text.starts_with(".")
}

pub type Name = Text where not it.is_blank() and it.size <= 200, "must have 1 to 200 bytes of text"

pub data Area { name: Name }
pub data Station { limits: Limits }

// Every key begins with an area's code.
pub type State {
  pub areas: store.Table<Text, Area> = store.Table(),
  pub stations: store.Table<(Text, Text), Station> = store.Table(),
}

pub State is store.Tables

pub const database = saved_state.Database<State>.new()

pub fn State.area(self, area: Str) -> Area {
  @areas.get(area) else fail error.not_found("there is no such area")
}

pub fn State.station(self, area: Str, station: Str) -> Station {
  @stations.get((area, station)) else fail error.not_found("there is no such station")
}

pub State is saved_state.Stored {
  keeps_members = true

  // These run after every change, whichever route made it. If one is broken, nothing is saved.
  fn rules(before: State, after: State, edit tx: Tx) {
    State { areas, stations } = after  // A new table won't compile until it's listed here.

    keeps_setup = areas.all_changes(before.areas, (_, _, _) => false)
      and stations.all_changes(before.stations, (_, _, _) => false)
    tx.guard_rule(
      "only an officer can change the setup",
      keeps_setup or tx.role >= Role.officer.rank,
    )

    guard_quotas(before, after, edit tx)
  }
}

// A request may go over one of these, and then gets 409 with the message.
fn guard_quotas(before: State, after: State, edit tx: Tx) {
  tx.guard_rule(
    "the quota of areas",
    after.areas.size() <= 10_000,
    message: "There can be at most 10,000 areas.",
  )

  tx.guard_rule(
    "the quota of stations",
    after.stations.all_changes(
      before.stations,
      ((area, _), _, _) => after.stations.count_under(area) <= 500,
    ),
    message: "An area can have at most 500 stations.",
  )
}
