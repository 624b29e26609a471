learner,lesson,date,conditions,junctions,mirrors,signals,turn in the road
Amira Khan,1,2026-10-05,,3,4,3,
Amira Khan,2,2026-11-16,after dark; rain,5,5,,
Amira Khan,3,2026-12-14,,3,,4,5
Tom Reid,1,2026-05-11,,,5,5,
Tom Reid,2,2026-11-02,,5,,,
Tom Reid,3,2026-11-23,after dark,,5,,
