deposit,object,earliest
D,bronze pin,300 BC
G,coin of Claudius,AD 41
J,flint scraper,3000 BC
H,glazed jug,1250
C,belt buckle,600
A,clay pipe,1610
