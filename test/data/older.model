{"phases":[
{"start":0,"families":[],"cohorts":[
{"births":[[7,7,7,1]],"runs":1,"sizes":[[48,48,48,1]],"fate":{"expire":{"due":{"during":[[8,8,8,1]]}}}},
{"births":[[0,0,0,1]],"runs":1,"sizes":[[100,100,100,1]],"fate":{"mass_death":1}},
{"births":[[6,6,6,1]],"runs":1,"sizes":[[100,100,100,1]],"fate":{"mass_death":7}},
{"births":[[10,10,10,1]],"runs":1,"sizes":[[100,100,100,1]],"fate":{"mass_death":11}},
{"births":[[1,1,1,1],[2,2,2,1],[3,3,3,1]],"runs":1,"sizes":[[24,24,24,1],[48,48,48,1],[100,100,100,1]],"fate":{"mass_death":4}},
{"births":[[14,14,14,1]],"runs":1,"sizes":[[24,24,24,1]],"fate":{"mass_death":15}},
{"births":[[4,4,4,1],[5,5,5,1]],"runs":1,"sizes":[[100,100,100,2]],"fate":{"mass_death":6}},
{"births":[[8,8,8,1],[9,9,9,1]],"runs":1,"sizes":[[24,24,24,1],[100,100,100,1]],"fate":{"mass_death":10}},
{"births":[[11,11,11,1],[12,12,12,1]],"runs":1,"sizes":[[100,100,100,2]],"fate":{"mass_death":13}},
{"births":[[15,15,15,1]],"runs":1,"sizes":[[64,64,64,1]],"fate":"survive"}]}],"routines":[
{"first_state":0,"peak_bytes":8192,"last_bytes":8192,"steps":[
{"from":0,"to":1,"nominal_size":8192,"times":[13,13,13,1],"waits":[0,0,0,1],"change":{"allocate":[[8192,8192,8192,1]]}}]},
{"first_state":1,"peak_bytes":0,"last_bytes":0,"steps":[
{"from":1,"to":0,"nominal_size":8192,"times":[15,15,15,1],"waits":[0,0,0,1],"change":{"free":{"among":1,"positions":[0,0,0,1]}}}]}]}
