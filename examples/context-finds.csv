deposit,object,earliest
D,bronze pin,300 BC
C,belt buckle,600
104,coin of Claudius,AD 41
106,silver penny,1180
H,glazed jug,1250
