B .-.-. A-.-.
| | | | |   |
.-. .-.-. .m.
|   m   s |
. B . .-.m. B
m | s   m s |
.s. .-.-.s.-.
  |     | m m
.-. B-. .-.-.
|     |     |
.-.-.m.-.-. .
  s   s | s s
B-.mZm.s.-.-.
