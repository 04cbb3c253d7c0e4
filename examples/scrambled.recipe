# Scrambles 64 bits before it takes a remainder. Refused, since this has no closed form here.
results 0 to 5
x = bits(64)
return (x xor x >> 7) % 6
