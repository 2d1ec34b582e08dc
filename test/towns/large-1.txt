.-.-.-.-. .-.m.-Am.-. .
| s     |   | |     | |
B . .s.-.s.-. .m.s.-.-.
  m |   m | | | | m s s
.-. .-.s. .-. .-. .-.-.
|   m | |     s | s   m
. .-.s. .m.-.-. . .-.-.
| |   m       m | m   s
. .-B .s.m.-. . . .m.m.
|     | | | | | m |   |
.s. .-. B .m. . . B .-.
  | |     s | | |   | s
.-. .-.-.-. . . .-. .-.
| |       m | | s | | m
.m.-.-B .s.-.s.m.-. .s.
|       |       s   s |
.-.-.-.m.-.-.-.-.s.m. B
| |   s m       | | |
.-.-. .s.s.-.-. B .m.-.
    s |   m   |   m   |
.-. . B .-.-. .-.s.-B .
| | m   | s s   |     |
B .-.-.-. .-Zs.m.-.m.-.
