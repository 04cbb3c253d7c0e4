# Lemire's method: multiply, reject on the low half and keep the high half. Uniform.
const n = 1_000_000_007
results 0 to n - 1

try forever {
  product = bits(64) * n
  reject if u64(product) < u64(-n) % n
}
return product >> 64
