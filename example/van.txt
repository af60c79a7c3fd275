Timeline
  2026-01-01 until 2026-03-15: 240.00 for 73 days at a rate of 1200.00
    drivers:  ann (standard), bob (young)
    vehicles: car (sedan, ann), van (cargo, ann)
    limits:   liability 100/300
  2026-03-15 until 2026-04-01: 22.36 for 17 days at a rate of 480.00
    drivers:  ann (standard), bob (young)
    vehicles: car (sedan, ann)
    limits:   liability 100/300
  2026-04-01 until 2027-01-01: 452.05 for 275 days at a rate of 600.00
    drivers:  ann (standard), bob (young)
    vehicles: car (sedan, ann)
    limits:   liability 250/500

Premium
  original premium                                                  1200.00
  endorsement E1                                                     226.03
    2026-04-01 until 2027-01-01, rate 1200.00 to 1500.00   226.03
  endorsement E2                                                     349.15
    2026-05-10 until 2027-01-01, rate 1500.00 to 2040.00   349.15
  endorsement E3                                                   -1060.77
    2026-03-15 until 2026-04-01, rate 1200.00 to 480.00    -33.54
    2026-04-01 until 2026-05-10, rate 1500.00 to 600.00    -96.16
    2026-05-10 until 2027-01-01, rate 2040.00 to 600.00   -931.07
    E2 is set aside
  corrected price                                                    714.41

Conflicts
  E2, effective 2026-05-10: set aside, because vehicle van is not on the policy
