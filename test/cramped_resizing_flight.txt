Flew for 120 s, at most 0.2 m off its route.
Made 3,893,591 requests of an arena of 3,000,000 bytes.

Steps            calls   mean  worst  ceiling
allocated    1,940,773   13.4     31       31
refused          1,621    4.0      4       31
released     1,940,773   14.0     32       32
resized            197   23.3     24       24
reallocated     10,227   41.3     61       67
Bytes copied: 19,932,802

Space over the whole flight      bytes
arena that was reached       3,000,000  100.0%
most in use at once          2,712,656   90.4%
wasted                         287,344    9.6%

Space at the fullest survey      bytes
in use                       2,680,278   89.3%
headers and padding             24,498    0.8%
largest free block              55,088    1.8%
other free blocks              240,136    8.0%

Damaged blocks: 0
After the flight: 0 live blocks, 1 free block
