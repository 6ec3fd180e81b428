# Table 1
Control:    n = 28, M = 5.19, SD = 1.34, whole 1 to 7
Treatment:  n = 30, M = 4.60, SD = 1.22, whole 1 to 7
Wait list:  n = 25, M = 5.04, SD = 1.31, whole 1 to 7
Follow-up:  M = 4.87, whole 1 to 7
Dropout:    n = 40, 33.3%

# Results
Main effect: t(56) = 2.36, p = .022, groups = Control vs Treatment
All arms:    F(2, 80) = 1.64, p = .20, groups = Control vs Treatment vs Wait list
Age:         t(81) = 3.10, p < .001
Relapse:     χ²(1, N = 90) = 2.25, p = .05, table = 10 20 / 30 30
