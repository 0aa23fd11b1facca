// The stored data, and the rules that every change to it has to follow.
import server/saved_state { Tx }
import server/store
import ./access { Role }

const code_characters = ascii_set_where(c => c is 'a'..='z' | '0'..='9' | '-' | '_' | '.')

// What the laboratory calls an area, a station, a sample or a closure rule. It goes in paths, and
// has no capitals so that one thing can't be entered under two spellings.
pub type Code = Text
  where is_code(it), "must be 1 to 64 of a-z, 0-9, '-', '_' and '.', and not begin with '.'"

fn is_code(text: Str) -> Bool {
  1 <= text.size <= 64 and text.skip(0, code_characters) == text.size and not text.starts_with(".")
}

pub type Name = Text where not it.is_blank() and it.size <= 200, "must have 1 to 200 bytes of text"

pub data Area { name: Name }

pub type State { pub areas: store.Table<Text, Area> = store.Table() }
pub State is store.Tables

pub const database = saved_state.Database<State>.new()

pub State is saved_state.Stored {
  keeps_members = true

  fn rules(before: State, after: State, edit tx: Tx) {
    State { areas } = after  // A new table won't compile until it's listed here.

    only_officers =
      tx.role >= Role.officer.rank or areas.all_changes(before.areas, (_, _, _) => false)
    tx.guard_rule("only an officer can change an area", only_officers)

    tx.guard_rule(
      "there are at most 10,000 areas",
      areas.size() <= max(10_000, before.areas.size()),
      message: "There can be at most 10,000 areas.",
    )
  }
}
