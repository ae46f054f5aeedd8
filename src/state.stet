// The stored data, and the rules that every change to it has to pass.
import server/saved_state { Tx }
import server/store
import ./access
import ./quay { Quay }

// There's no quay until a planner describes it.
pub type State { pub quay: Quay? = none }
pub State is store.Tables

pub const database = saved_state.Database<State>.new()

pub State is saved_state.Stored {
  keeps_members = true

  fn rules(before: State, after: State, edit tx: Tx) {
    // A new field won't compile until it's listed here.
    State { quay } = after
    is_planner = tx.role >= access.planner_role
    tx.guard_rule("only a planner changes the quay", is_planner or quay == before.quay)
  }
}
