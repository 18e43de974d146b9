equipment
rack-1
shaker
oven
