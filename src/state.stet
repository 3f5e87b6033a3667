// The state that all connections share.
import shared_state { SharedState }
import ./streets { StreetMap }

pub shared port Roads = SharedState<State>

pub type State { map: Frozen<StreetMap>? = none, version: Int = 0 }

pub fn new() -> SharedState<State> { shared_state.new(State {}) }

// Replaces the network, and returns the new version.
pub fn State.load(edit self, map: Frozen<StreetMap>) -> Int {
  @map = map
  @version += 1
  @version
}
