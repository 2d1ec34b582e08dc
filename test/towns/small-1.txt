. A-.-.-.-. B
| m   |   m |
. .-.s. .-.s.
| s | s m s |
.-.-. .-. .-.
|     m   |
.m.-B .s.-. B
| |   | m   |
.-.m.s.-.s.-.
s         m m
.m.-. B-.-.-.
    |   |   s
B-.-.-.-. Z-.
