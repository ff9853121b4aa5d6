# Channels 1 to 3 are $5, $10 and $20.
> 28 01 01 9D 01 38
< 01 07 28 00 55 53 30 30 30 35 41 22
> 28 01 01 9D 02 37
< 01 07 28 00 55 53 30 30 31 30 41 26
> 28 01 01 9D 03 36
< 01 07 28 00 55 53 30 30 32 30 41 25
> 28 02 01 9C 55 53 91
< 01 03 28 00 64 00 02 6E
# The count stands at 249.
> 28 00 01 9F 38
< 01 0B 28 00 F9 00 0A 00 0C 00 0B 00 0A 00 0C 9C

bag Till 1
# A $20 is held, and then stacked.
> 28 00 01 9F 38
< 01 0B 28 00 FA 03 01 00 0A 00 0C 00 0B 00 0A A3
> 28 00 01 9F 38
< 01 0B 28 00 FB 03 00 03 01 00 0A 00 0C 00 0B A9
> 28 00 01 9F 38
< 01 0B 28 00 FB 03 00 03 01 00 0A 00 0C 00 0B A9
# A $10 is returned, and a $20 is stacked.
> 28 00 01 9F 38
< 01 0B 28 00 FF 03 00 03 01 00 01 02 01 03 00 BF
# The count wraps as a $5 is stacked. The first reply is damaged.
> 28 00 01 9F 38
< 01 0B 28 00 02 01 00 01 01 03 00 03 01 00 01 C0
> 28 00 01 9F 38
< 01 0B 28 00 02 01 00 01 01 03 00 03 01 00 01 BF

bag Till 2
# A $10 jams, and is stacked once it is freed.
> 28 00 01 9F 38
< 01 0B 28 00 04 00 06 02 01 01 00 01 01 03 00 B9
> 28 00 01 9F 38
< 01 0B 28 00 05 02 00 00 06 02 01 01 00 01 01 B9
# Eight events go by between two polls.
> 28 00 01 9F 38
< 01 0B 28 00 0D 03 00 03 01 03 00 03 01 01 00 B0
# The device restarts, and takes a $5 before the next poll.
> 28 00 01 9F 38
< 01 0B 28 00 02 01 00 01 01 00 00 00 00 00 00 C7
