// The stored data, and the rules that every change to it has to follow.
import server/saved_state { Tx }
import server/store
import ./fleet { Host }

pub type State {
  pub hosts: store.Table<Text, Host> = store.Table(),  // by name
}

pub State is store.Tables

pub const database = saved_state.Database<State>.new()

pub State is saved_state.Stored {
  fn rules(_before: State, _after: State, edit _tx: Tx) {}
}
