# Oxen Who Know Better
Plow a crooked field with eight oxen who learn your turning places and begin to turn before you ask.
