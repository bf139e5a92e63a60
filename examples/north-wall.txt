# Trench 4, north wall
AAAAAAAAAAAAAAAAAAAAAAAAAAAAAAAA
BBB\FFFFFFF[HHHHHHH]BBBBBBCCCCCC
DDDD\GGGGGG[HHHHHHH]DDDDDDDDDDDD
DDDDD\__1__[JJJJJJJ]DDDDDDDDDDDD
EEEEEEEEEEE\___2___/EEEEEEEEEEEE
EEEEEEEEEEEEEEEEEEEEEEEEEEEEEEEE
