# A die from one random byte, by the remainder. Biased, since 6 doesn't go into 256.
results 1 to 6
return bits(8) % 6 + 1
