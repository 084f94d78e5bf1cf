date,flow
2024-03-01,70
2024-03-02,72
2024-03-03,68
2024-03-04,65
2024-03-05,61
2024-03-06,60
2024-03-07,64
2024-03-08,90
2024-03-09,180
2024-03-10,260
2024-03-11,210
2024-03-12,140
2024-03-13,100
2024-03-14,85
