holder,kind,shares,exercise_price,face_value,preference,rank,cap
Founders,shares,6000000,,,,,
Staff,options,1500000,1.25,,,,
Seed Fund,preferred,2000000,,,2000000,2,
Series A,preferred,1000000,,,12000000,2,
Series B,participating,2500000,,,20000000,1,40000000
