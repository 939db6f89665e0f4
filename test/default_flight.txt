Flew for 1200 s, at most 0.3 m off its route.
Made 38,847,332 requests of an arena of 4,194,304 bytes.

Steps            calls   mean  worst  ceiling
allocated   19,423,666   13.5     31       31
refused              0      -      -       31
released    19,423,666   14.0     32       32

Space over the whole flight      bytes
arena that was reached       3,301,017  100.0%
most in use at once          2,587,317   78.4%
wasted                         713,700   21.6%

Space at the fullest survey      bytes
in use                       2,545,853   60.7%
headers and padding             24,803    0.6%
largest free block           1,119,120   26.7%
other free blocks              504,528   12.0%

Damaged blocks: 0
After the flight: 0 live blocks, 1 free block
