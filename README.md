# Trench Wall Layer Reader

Reads a character drawing of an excavation wall, and prints the order of its layers.
