Flew for 300 s, at most 0.3 m off its route.
Made 9,678,095 requests of an arena of 1,000,000 bytes.

Steps            calls   mean  worst  ceiling
allocated    4,822,174   13.5     31       31
refused         33,747    4.0      5       31
released     4,822,174   14.0     32       32

Space over the whole flight      bytes
arena that was reached       1,000,000  100.0%
most in use at once            953,292   95.3%
wasted                          46,708    4.7%

Space at the fullest survey      bytes
in use                         948,075   94.8%
headers and padding             21,469    2.1%
largest free block               1,936    0.2%
other free blocks               28,520    2.9%

Damaged blocks: 0
After the flight: 0 live blocks, 1 free block
