# Mask and reject, but give up after four tries and take a remainder. The fallback makes it biased.
const n = 100
const mask = 2 ** bit_length(n - 1) - 1
results 0 to n - 1

try 4 times {
  x = bits(32) & mask
  reject if x >= n
} fallback {
  x = x % n
}
return x
