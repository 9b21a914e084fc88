// The leaf that a player has picked, to see the plans for it.
import ../rules/pond { Leaf }

pub var leaf: Leaf? = none

// Picking the same leaf again lets it go.
pub fn toggle(pressed: Leaf) {
  @leaf = if @leaf == pressed { none } else { pressed }
}

pub fn clear() { @leaf = none }
