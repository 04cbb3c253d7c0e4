# The Fisher-Yates shuffle, with each position chosen as arc4random_uniform does. Uniform.
shuffle 5

for i from 4 down to 1 {
  try forever {
    x = bits(32)
    reject if x < 2 ** 32 % (i + 1)
  }
  swap i, x % (i + 1)
}
