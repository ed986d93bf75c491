id,date,kind,donor,amount,link,shared_with,anonymous,note
1,2021-05-02,gift,gil,40,,,,
2,2025-03-10,gift,ann,500,,bo,,
3,2025-11-20,gift,ida,250,,jon,,
4,2025-06-01,pledge,hana,1200,,,,last year's pledge
5,2025-12-01,payment,hana,600,4,,,
6,2026-06-01,payment,hana,600,4,,,counted last year
7,2026-02-01,pledge,ann,6000,,bo,,one generous act
8,2026-03-01,payment,ann,1000,7,,,
9,2026-06-01,payment,bo,1000,7,,,
10,2026-09-01,payment,ann,1000,7,,,
11,2026-10-15,payment,leefund,2000,7,,,the family foundation's check
12,2026-03-05,match_pledge,acme,3000,7,,,
13,2026-11-30,match,acme,2000,12,,,
14,2026-04-12,pledge,chidi,1000,,dara,,
15,2026-12-20,payment,chidi,1100,14,,,100 more than pledged
16,2026-05-05,gift,eva,150,,,,
17,2026-08-19,gift,eva,5000,,,yes,doesn't move her up the roll
18,2026-12-28,gift,finn,600,,,,
19,2027-01-04,match,acme,600,18,,,late but still this appeal's
