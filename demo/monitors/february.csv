coupon,rectifier,time,millivolts
MP-12,R1,2026-02-01T09:15-06:00,-655
MP-12,R1,2026-02-08T09:15-06:00,-912
MP-12,R1,2026-02-12T15:15-06:00,-701
MP-12,R1,2026-02-21T09:15-06:00,-861
MP-12,R1,2026-02-27T09:15-06:00,OPEN
