unit,model
A1-001,atlas-1tb
A1-002,atlas-1tb
A4-001,atlas-4tb
A4-002,atlas-4tb
B5-001,borealis-512
B5-002,borealis-512
B5-003,borealis-512
