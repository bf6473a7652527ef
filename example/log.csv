time,action,name,note
2026-03-01 10:00,fault,Orchard,a tree is on the line
2026-03-01 10:00,open,CB1,the breaker trips
2026-03-01 10:20,open,S1,
2026-03-01 10:30,close,CB1,Mill Road is back
2026-03-01 10:45,open,S2,
2026-03-01 11:00,close,T,Lakeside is back from the next feeder
2026-03-01 12:50,repair,Orchard,
2026-03-01 13:00,close,S1,Orchard is back
2026-03-01 13:10,close,S2,
2026-03-01 13:11,open,T,
2026-05-12 08:00:00,open,CB2,too short to count
2026-05-12 08:00:20,close,CB2,
2026-07-19 22:00,fault,North,a storm takes out both substations
2026-07-19 22:00,fault,South,
2026-07-20 02:00,repair,South,
2026-07-20 03:00,open,CB1,
2026-07-20 03:00,close,T,all of F1 is back from the next feeder
2026-07-20 16:00,repair,North,
2026-07-20 16:10,close,CB1,
2026-07-20 16:11,open,T,
