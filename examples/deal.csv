holder,kind,shares,exercise_price,face_value
Founders,shares,6000000,,
Investors,shares,4000000,,
Founders,options,500000,2.50,
Early staff,options,1500000,4.00,
Later staff,options,2000000,12.00,
Harbor Fund,bond,2000000,,30000000
