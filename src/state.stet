// The entries that editors have added, which are all that the server saves.
import server/saved_state
import server/store
import ./shelf { Shelf }

pub data State { added: Shelf = Shelf() }

pub State is store.Tables

pub const storage = saved_state.Database<State>.new()

pub State is saved_state.Stored {
  fn rules(before: State, after: State, edit tx: saved_state.Tx) {
    // A draft relies on these to find what was added after its preview.
    kept_rising =
      tx.keeps_rule("numbers never go back", after.added.last_number >= before.added.last_number)
    proved require kept_rising
    kept_new = tx.keeps_rule(
      "an entry is only saved under a new number",
      after.added.only_adds_after(before.added),
    )
    proved require kept_new
    proved require after.added.follows(before.added)
  }
}
