// The stored data, and the rules that every change to it has to pass.
import server/saved_state { Tx }
import server/store
import ./heavens { Heavens }

pub const max_skies_per_organizer = 100
pub const max_pointings_per_night = 10

pub type SkyName = Text where 1 <= it.char_count() <= 80
pub type Allowance = Int where 1 <= it <= max_pointings_per_night

// One game.
pub data Sky {
  name: SkyName,
  organizer: Text,
  organizer_knows_seed: Bool,
  heavens: Heavens,
  pointings_per_night: Allowance,
}

pub data SkyIndexes { organizer: store.Index<Text> }

pub SkyIndexes is store.Indexes<Text, Sky> {
  fn add_keys(edit self, _id: Text, sky: Sky) { @organizer.add(sky.organizer) }
}

pub type State { pub skies: store.Table<Text, Sky, store.InMemory, SkyIndexes> = store.Table() }
pub State is store.Tables

pub const database = saved_state.Database<State>.new()

pub State is saved_state.Stored {
  keeps_members = true

  fn rules(before: State, after: State, edit tx: Tx) {
    State { skies } = after  // A new table won't compile until it's listed here.

    skies_are_fixed = skies.all_old_rows(before.skies, _ => false)
    tx.guard_rule("a sky never changes", skies_are_fixed)
  }
}
