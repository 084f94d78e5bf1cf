date,flow
2024-03-01,30
2024-03-02,31
2024-03-03,29
2024-03-04,28
2024-03-05,28
2024-03-06,27
2024-03-07,33
2024-03-08,55
2024-03-09,95
2024-03-10,110
2024-03-11,80
2024-03-12,55
2024-03-13,42
2024-03-14,36
