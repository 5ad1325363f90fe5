Dr. Asha Rao, if a claim arrived on 2027-01-08

Job hospital: 2,191 days practiced, 0 uncovered
  2012-07-01 to 2018-06-30  covered  H-12, purchased tail with no deadline

Job clinic: 2,930 days practiced, 915 uncovered
  2018-07-01 to 2020-12-31  UNCOVERED  M-18 took reports only through 2025-06-30
  2021-01-01 to 2024-02-29  covered    M-23, in force through 2027-12-31; report by 2028-01-30
  2024-09-01 to 2027-01-08  covered    M-23, in force through 2027-12-31; report by 2028-01-30

Job urgent-care: 1,095 days practiced, 1,095 uncovered
  2017-01-01 to 2018-06-30  UNCOVERED  no policy reaches this work
  2018-07-01 to 2019-12-31  UNCOVERED  M-18 took reports only through 2025-06-30

Incident late-referral, in job clinic
  2019-11-04  covered  M-18, held by an advance report with no deadline

Incident missed-fracture, in job urgent-care
  2019-05-20  UNCOVERED  M-18 took reports only through 2025-06-30
  The report to M-18 on 2025-09-01 doesn't count: that policy wasn't taking reports of it then

Free tail: not yet earned; with no more leave or lapses, retiring on 2028-07-02 would earn it
  1,285 days counted since 2023-01-01, of 1,826 needed
  Missing: the years of membership
