kind,test
nand,endurance
nand,retention
firmware,endurance
enclosure,vibration
label,
