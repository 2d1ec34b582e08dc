B .-.-.-.s.-.-. A
| |   |   m |   |
.m. .-. B-.s. .-.
|   |       m |
. B .-. .s.-.-. B
s |   | | |     |
.m.s. .-.-.m.-.s.
| s m     m s   |
. .-.m.-. .s.-.-.
| |   | | s |
. . .-.m.-.s.m.-.
| | |   m m     |
.-. .-.m.m.m.-.s.
      s s   s | |
.-B .-.m.-B . . .
|   | s s   | | |
.-.-. .mZ-.-B .-.
