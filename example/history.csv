date,saidi
2025-01-14,12
2025-02-03,0
2025-04-22,3.5
2025-06-09,48
2025-08-30,9
2025-11-17,21
