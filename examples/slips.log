# The host learns that channel 2 is US 20, and polls once before the first bag.
> 28 01 01 9D 02 37
< 01 07 28 00 55 53 30 30 32 30 41 25
> 28 02 01 9C 55 53 91
< 01 03 28 00 64 00 02 6E
> 28 00 01 9F 38
< 01 0B 28 00 00 00 00 00 00 00 00 00 00 00 00 CC
bag Till 1
declared US 40.00
> 28 00 01 9F 38
< 01 0B 28 00 02 02 00 02 01 00 00 00 00 00 00 C5
bag Deli, late shift
declared US 25.00
> 28 00 01 9F 38
< 01 0B 28 00 04 02 00 02 01 02 00 02 01 00 00 BE
recount Till 1
> 28 00 01 9F 38
< 01 0B 28 00 08 02 00 02 01 02 00 02 01 02 00 B8
