import ../rules/pond { Leaf }

// A leaf in small, with the same color and label that it has on the water.
pub view LeafChip(leaf: Leaf) {
  <span class="leaf" class.maple={leaf.weight == 4}>{leaf.label()}</span>
}
