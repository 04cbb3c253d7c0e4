# Java's nextInt(n), which rejects a draw if a sum overflows a signed int. Uniform.
const n = 1000
results 0 to n - 1

try forever {
  u = bits(31)
  r = u % n
  reject if u - r + (n - 1) >= 2 ** 31
}
return r
