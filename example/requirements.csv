family,test,samples,hours,conditional_samples,conditional_hours,sharing
atlas,endurance,2,1000,2,500,from_smaller
atlas,vibration,2,6,,,from_larger
borealis,retention,3,500,,,own
