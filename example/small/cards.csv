learner,lesson,date,conditions,junctions,mirrors,bay park,parallel park
Ann,1,2026-11-02,after dark,5,4,,
Ann,2,2026-11-09,,2,,3,
Ann,3,2026-11-16,,,,,5
