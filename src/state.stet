// The stored data, and the rules that every change has to pass.
import server/saved_state { Tx }
import server/store
import ./access { Role }
import ./motif { Motif }

pub type State { pub motifs: store.Table<Text, Motif> = store.Table() }
pub State is store.Tables

pub const database = saved_state.Database<State>.new()

pub State is saved_state.Stored {
  keeps_members = true

  fn rules(before: State, after: State, edit tx: Tx) {
    // A new table won't compile until it's listed here.
    State { motifs } = after

    is_designer = tx.role >= Role.designer.rank
    by_designer = motifs.all_changes(before.motifs, (_, _, _) => is_designer)
    tx.guard_rule("only a designer changes a design", by_designer)
  }
}
