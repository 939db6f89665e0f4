Flew for 1200 s, at most 0.3 m off its route.
Made 38,967,288 requests of an arena of 4,194,304 bytes.

Steps            calls   mean  worst  ceiling
allocated   19,423,216   13.4     31       31
refused            450    4.1      5       31
released    19,423,216   14.0     32       32
resized         17,726   22.7     24       24
reallocated    102,680   41.2     63       67
Bytes copied: 201,991,297

Space over the whole flight      bytes
arena that was reached       4,194,304  100.0%
most in use at once          3,432,727   81.8%
wasted                         761,577   18.2%

Space at the fullest survey      bytes
in use                       3,371,912   80.4%
headers and padding             25,048    0.6%
largest free block             149,520    3.6%
other free blocks              647,824   15.4%

Damaged blocks: 0
After the flight: 0 live blocks, 1 free block
