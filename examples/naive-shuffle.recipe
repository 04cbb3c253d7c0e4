# Swaps each item with any item. Biased, though every choice of a position is fair.
shuffle 4

for i from 0 to 3 {
  swap i, bits(2)
}
