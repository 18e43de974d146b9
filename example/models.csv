model,family,capacity_gb,first_revision
atlas-1tb,atlas,1000,A
atlas-2tb,atlas,2000,A
atlas-4tb,atlas,4000,A
borealis-512,borealis,512,A
