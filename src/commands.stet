// The commands that write. Each edits a draft of the State, which is discarded if it's rejected.
import ./protocol { Command }
import ./state { State }

// Returns the reply.
pub fn run(edit state: State, command: Command) -> Text {
  match command {
    :queue(name, family) => {
      state.add_family(name, family)
      "OK {family.grid.size()}"
    }
  }
}
