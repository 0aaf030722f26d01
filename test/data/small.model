{"phases":[
{"start":0,"families":[],"cohorts":[
{"births":[[0,0,0,1]],"runs":1,"sizes":[[4096,4096,4096,1]],"fate":"survive"},
{"births":[[1,2,3,3]],"runs":3,"sizes":[[100,150,200,3]],"fate":{"mass_death":10}}]},
{"start":4,"families":[{"group_sizes":[[4,4,4,2]]}],"cohorts":[
{"births":[[4,9,15,8]],"runs":8,"sizes":[[24,24,24,6],[32,32,32,2]],"fate":{"expire":{"due":{"after":[[2,3,4,8]]},"family":0}}},
{"births":[[4,9,15,3]],"runs":3,"sizes":[[8,8,8,3]],"fate":{"expire":{"due":{"after":[[1,1,1,3]]}}}},
{"births":[[5,5,5,1]],"runs":1,"sizes":[[777,777,777,1]],"fate":{"expire":{"due":{"during":[[13,13,13,1]]}}}}]}]}
