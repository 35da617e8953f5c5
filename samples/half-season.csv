date,home,away,home_goals,away_goals
2026-08-22,Thornby Celtic,Ashby Rovers,1,0
2026-08-22,Barrow Mill,Saltley Arms,0,2
2026-08-22,Redbrook Rangers,Cinder Lane,3,2
2026-08-22,Dunmere Town,Quarry Bank,2,3
2026-08-22,Pennywell,Eastgate Athletic,3,0
2026-08-22,Fenwick Albion,Oakhanger,0,0
2026-08-22,Northcote Wanderers,Gorse Hill,3,0
2026-08-22,Harbour Swifts,Marsh End,1,1
2026-08-22,Larkfield,Ivybank United,1,0
2026-08-22,Juniper Vale,Kiln Road,2,2
2026-08-29,Ashby Rovers,Saltley Arms,2,1
2026-08-29,Thornby Celtic,Redbrook Rangers,1,0
2026-08-29,Quarry Bank,Barrow Mill,1,1
2026-08-29,Cinder Lane,Pennywell,2,2
2026-08-29,Oakhanger,Dunmere Town,2,0
2026-08-29,Eastgate Athletic,Northcote Wanderers,2,1
2026-08-29,Marsh End,Fenwick Albion,5,0
2026-08-29,Gorse Hill,Larkfield,0,3
2026-08-29,Kiln Road,Harbour Swifts,3,1
2026-08-29,Ivybank United,Juniper Vale,1,2
2026-09-05,Redbrook Rangers,Ashby Rovers,2,0
2026-09-05,Saltley Arms,Quarry Bank,1,2
2026-09-05,Pennywell,Thornby Celtic,0,3
2026-09-05,Barrow Mill,Oakhanger,2,0
2026-09-05,Northcote Wanderers,Cinder Lane,0,3
2026-09-05,Dunmere Town,Marsh End,2,2
2026-09-05,Larkfield,Eastgate Athletic,7,3
2026-09-05,Fenwick Albion,Kiln Road,3,2
2026-09-05,Juniper Vale,Gorse Hill,0,4
2026-09-05,Harbour Swifts,Ivybank United,2,1
2026-09-12,Ashby Rovers,Quarry Bank,1,2
2026-09-12,Redbrook Rangers,Pennywell,4,0
2026-09-12,Oakhanger,Saltley Arms,2,0
2026-09-12,Thornby Celtic,Northcote Wanderers,3,1
2026-09-12,Marsh End,Barrow Mill,2,2
2026-09-12,Cinder Lane,Larkfield,2,5
2026-09-12,Kiln Road,Dunmere Town,1,0
2026-09-12,Eastgate Athletic,Juniper Vale,1,1
2026-09-12,Ivybank United,Fenwick Albion,3,0
2026-09-12,Gorse Hill,Harbour Swifts,0,1
2026-09-19,Pennywell,Ashby Rovers,2,1
2026-09-19,Quarry Bank,Oakhanger,1,0
2026-09-19,Northcote Wanderers,Redbrook Rangers,2,0
2026-09-19,Saltley Arms,Marsh End,1,5
2026-09-19,Larkfield,Thornby Celtic,1,0
2026-09-19,Barrow Mill,Kiln Road,2,1
2026-09-19,Juniper Vale,Cinder Lane,2,4
2026-09-19,Dunmere Town,Ivybank United,2,1
2026-09-19,Harbour Swifts,Eastgate Athletic,6,1
2026-09-19,Fenwick Albion,Gorse Hill,4,5
2026-09-26,Ashby Rovers,Oakhanger,2,0
2026-09-26,Pennywell,Northcote Wanderers,3,0
2026-09-26,Marsh End,Quarry Bank,3,2
2026-09-26,Redbrook Rangers,Larkfield,0,3
2026-09-26,Kiln Road,Saltley Arms,3,0
2026-09-26,Thornby Celtic,Juniper Vale,1,2
2026-09-26,Ivybank United,Barrow Mill,2,1
2026-09-26,Cinder Lane,Harbour Swifts,4,1
2026-09-26,Gorse Hill,Dunmere Town,3,2
2026-09-26,Eastgate Athletic,Fenwick Albion,3,0
2026-10-03,Northcote Wanderers,Ashby Rovers,4,1
2026-10-03,Oakhanger,Marsh End,3,1
2026-10-03,Larkfield,Pennywell,2,1
2026-10-03,Quarry Bank,Kiln Road,1,4
2026-10-03,Juniper Vale,Redbrook Rangers,1,1
2026-10-03,Saltley Arms,Ivybank United,0,1
2026-10-03,Harbour Swifts,Thornby Celtic,1,1
2026-10-03,Barrow Mill,Gorse Hill,2,4
2026-10-03,Fenwick Albion,Cinder Lane,3,2
2026-10-03,Dunmere Town,Eastgate Athletic,2,0
2026-10-10,Ashby Rovers,Marsh End,1,0
2026-10-10,Northcote Wanderers,Larkfield,3,2
2026-10-10,Kiln Road,Oakhanger,1,2
2026-10-10,Pennywell,Juniper Vale,3,0
2026-10-10,Ivybank United,Quarry Bank,1,0
2026-10-10,Redbrook Rangers,Harbour Swifts,2,0
2026-10-10,Gorse Hill,Saltley Arms,1,3
2026-10-10,Thornby Celtic,Fenwick Albion,0,2
2026-10-10,Eastgate Athletic,Barrow Mill,1,2
2026-10-10,Cinder Lane,Dunmere Town,0,2
2026-10-17,Larkfield,Ashby Rovers,3,0
2026-10-17,Marsh End,Kiln Road,1,4
2026-10-17,Juniper Vale,Northcote Wanderers,1,3
2026-10-17,Oakhanger,Ivybank United,4,4
2026-10-17,Harbour Swifts,Pennywell,2,1
2026-10-17,Quarry Bank,Gorse Hill,0,3
2026-10-17,Fenwick Albion,Redbrook Rangers,3,2
2026-10-17,Saltley Arms,Eastgate Athletic,5,2
2026-10-17,Dunmere Town,Thornby Celtic,1,0
2026-10-17,Barrow Mill,Cinder Lane,1,2
2026-10-24,Ashby Rovers,Kiln Road,2,3
2026-10-24,Larkfield,Juniper Vale,2,1
2026-10-24,Ivybank United,Marsh End,1,2
2026-10-24,Northcote Wanderers,Harbour Swifts,4,2
2026-10-24,Gorse Hill,Oakhanger,2,0
2026-10-24,Pennywell,Fenwick Albion,1,0
2026-10-24,Eastgate Athletic,Quarry Bank,4,2
2026-10-24,Redbrook Rangers,Dunmere Town,2,1
2026-10-24,Cinder Lane,Saltley Arms,7,1
2026-10-24,Thornby Celtic,Barrow Mill,0,0
2026-10-31,Juniper Vale,Ashby Rovers,1,2
2026-10-31,Kiln Road,Ivybank United,1,0
2026-10-31,Harbour Swifts,Larkfield,5,0
2026-10-31,Marsh End,Gorse Hill,4,2
2026-10-31,Fenwick Albion,Northcote Wanderers,2,4
2026-10-31,Oakhanger,Eastgate Athletic,0,0
2026-10-31,Dunmere Town,Pennywell,2,1
2026-10-31,Quarry Bank,Cinder Lane,1,4
2026-10-31,Barrow Mill,Redbrook Rangers,3,0
2026-10-31,Saltley Arms,Thornby Celtic,3,1
2026-11-07,Ashby Rovers,Ivybank United,1,2
2026-11-07,Juniper Vale,Harbour Swifts,3,1
2026-11-07,Gorse Hill,Kiln Road,1,0
2026-11-07,Larkfield,Fenwick Albion,3,1
2026-11-07,Eastgate Athletic,Marsh End,0,1
2026-11-07,Northcote Wanderers,Dunmere Town,3,0
2026-11-07,Cinder Lane,Oakhanger,2,0
2026-11-07,Pennywell,Barrow Mill,5,2
2026-11-07,Thornby Celtic,Quarry Bank,4,1
2026-11-07,Redbrook Rangers,Saltley Arms,2,2
2026-11-14,Harbour Swifts,Ashby Rovers,2,2
2026-11-14,Ivybank United,Gorse Hill,0,1
2026-11-14,Fenwick Albion,Juniper Vale,4,2
2026-11-14,Kiln Road,Eastgate Athletic,0,2
2026-11-14,Dunmere Town,Larkfield,1,2
2026-11-14,Marsh End,Cinder Lane,2,2
2026-11-14,Barrow Mill,Northcote Wanderers,4,4
2026-11-14,Oakhanger,Thornby Celtic,6,2
2026-11-14,Saltley Arms,Pennywell,1,3
2026-11-14,Quarry Bank,Redbrook Rangers,2,1
2026-11-21,Ashby Rovers,Gorse Hill,1,2
2026-11-21,Harbour Swifts,Fenwick Albion,0,3
2026-11-21,Eastgate Athletic,Ivybank United,0,0
2026-11-21,Juniper Vale,Dunmere Town,0,1
2026-11-21,Cinder Lane,Kiln Road,1,0
2026-11-21,Larkfield,Barrow Mill,1,2
2026-11-21,Thornby Celtic,Marsh End,2,3
2026-11-21,Northcote Wanderers,Saltley Arms,3,2
2026-11-21,Redbrook Rangers,Oakhanger,2,2
2026-11-21,Pennywell,Quarry Bank,0,4
2026-11-28,Fenwick Albion,Ashby Rovers,0,0
2026-11-28,Gorse Hill,Eastgate Athletic,1,4
2026-11-28,Dunmere Town,Harbour Swifts,1,1
2026-11-28,Ivybank United,Cinder Lane,3,0
2026-11-28,Barrow Mill,Juniper Vale,1,1
2026-11-28,Kiln Road,Thornby Celtic,3,1
2026-11-28,Saltley Arms,Larkfield,1,2
2026-11-28,Marsh End,Redbrook Rangers,1,1
2026-11-28,Quarry Bank,Northcote Wanderers,1,3
2026-11-28,Oakhanger,Pennywell,1,1
2026-12-05,Ashby Rovers,Eastgate Athletic,3,1
2026-12-05,Fenwick Albion,Dunmere Town,1,1
2026-12-05,Cinder Lane,Gorse Hill,4,1
2026-12-05,Harbour Swifts,Barrow Mill,2,1
2026-12-05,Thornby Celtic,Ivybank United,0,1
2026-12-05,Juniper Vale,Saltley Arms,3,1
2026-12-05,Redbrook Rangers,Kiln Road,0,0
2026-12-05,Larkfield,Quarry Bank,5,0
2026-12-05,Pennywell,Marsh End,0,1
2026-12-05,Northcote Wanderers,Oakhanger,1,2
2026-12-12,Dunmere Town,Ashby Rovers,3,0
2026-12-12,Eastgate Athletic,Cinder Lane,1,4
2026-12-12,Barrow Mill,Fenwick Albion,1,1
2026-12-12,Gorse Hill,Thornby Celtic,1,1
2026-12-12,Saltley Arms,Harbour Swifts,3,4
2026-12-12,Ivybank United,Redbrook Rangers,0,2
2026-12-12,Quarry Bank,Juniper Vale,5,0
2026-12-12,Kiln Road,Pennywell,2,0
2026-12-12,Oakhanger,Larkfield,2,0
2026-12-12,Marsh End,Northcote Wanderers,3,2
2026-12-19,Ashby Rovers,Cinder Lane,4,3
2026-12-19,Dunmere Town,Barrow Mill,2,1
2026-12-19,Thornby Celtic,Eastgate Athletic,0,0
2026-12-19,Fenwick Albion,Saltley Arms,5,1
2026-12-19,Redbrook Rangers,Gorse Hill,1,0
2026-12-19,Harbour Swifts,Quarry Bank,4,2
2026-12-19,Pennywell,Ivybank United,1,0
2026-12-19,Juniper Vale,Oakhanger,1,3
2026-12-19,Northcote Wanderers,Kiln Road,4,4
2026-12-19,Larkfield,Marsh End,3,2
2026-12-26,Barrow Mill,Ashby Rovers,0,3
2026-12-26,Cinder Lane,Thornby Celtic,2,0
2026-12-26,Saltley Arms,Dunmere Town,0,2
2026-12-26,Eastgate Athletic,Redbrook Rangers,0,2
2026-12-26,Quarry Bank,Fenwick Albion,2,0
2026-12-26,Gorse Hill,Pennywell,6,3
2026-12-26,Oakhanger,Harbour Swifts,1,2
2026-12-26,Ivybank United,Northcote Wanderers,1,1
2026-12-26,Marsh End,Juniper Vale,5,0
2026-12-26,Kiln Road,Larkfield,3,2
2027-01-09,Ashby Rovers,Thornby Celtic,,
2027-01-09,Saltley Arms,Barrow Mill,,
2027-01-09,Cinder Lane,Redbrook Rangers,,
2027-01-09,Quarry Bank,Dunmere Town,,
2027-01-09,Eastgate Athletic,Pennywell,,
2027-01-09,Oakhanger,Fenwick Albion,,
2027-01-09,Gorse Hill,Northcote Wanderers,,
2027-01-09,Marsh End,Harbour Swifts,,
2027-01-09,Ivybank United,Larkfield,,
2027-01-09,Kiln Road,Juniper Vale,,
2027-01-16,Saltley Arms,Ashby Rovers,,
2027-01-16,Redbrook Rangers,Thornby Celtic,,
2027-01-16,Barrow Mill,Quarry Bank,,
2027-01-16,Pennywell,Cinder Lane,,
2027-01-16,Dunmere Town,Oakhanger,,
2027-01-16,Northcote Wanderers,Eastgate Athletic,,
2027-01-16,Fenwick Albion,Marsh End,,
2027-01-16,Larkfield,Gorse Hill,,
2027-01-16,Harbour Swifts,Kiln Road,,
2027-01-16,Juniper Vale,Ivybank United,,
2027-01-23,Ashby Rovers,Redbrook Rangers,,
2027-01-23,Quarry Bank,Saltley Arms,,
2027-01-23,Thornby Celtic,Pennywell,,
2027-01-23,Oakhanger,Barrow Mill,,
2027-01-23,Cinder Lane,Northcote Wanderers,,
2027-01-23,Marsh End,Dunmere Town,,
2027-01-23,Eastgate Athletic,Larkfield,,
2027-01-23,Kiln Road,Fenwick Albion,,
2027-01-23,Gorse Hill,Juniper Vale,,
2027-01-23,Ivybank United,Harbour Swifts,,
2027-01-30,Quarry Bank,Ashby Rovers,,
2027-01-30,Pennywell,Redbrook Rangers,,
2027-01-30,Saltley Arms,Oakhanger,,
2027-01-30,Northcote Wanderers,Thornby Celtic,,
2027-01-30,Barrow Mill,Marsh End,,
2027-01-30,Larkfield,Cinder Lane,,
2027-01-30,Dunmere Town,Kiln Road,,
2027-01-30,Juniper Vale,Eastgate Athletic,,
2027-01-30,Fenwick Albion,Ivybank United,,
2027-01-30,Harbour Swifts,Gorse Hill,,
2027-02-06,Ashby Rovers,Pennywell,,
2027-02-06,Oakhanger,Quarry Bank,,
2027-02-06,Redbrook Rangers,Northcote Wanderers,,
2027-02-06,Marsh End,Saltley Arms,,
2027-02-06,Thornby Celtic,Larkfield,,
2027-02-06,Kiln Road,Barrow Mill,,
2027-02-06,Cinder Lane,Juniper Vale,,
2027-02-06,Ivybank United,Dunmere Town,,
2027-02-06,Eastgate Athletic,Harbour Swifts,,
2027-02-06,Gorse Hill,Fenwick Albion,,
2027-02-13,Oakhanger,Ashby Rovers,,
2027-02-13,Northcote Wanderers,Pennywell,,
2027-02-13,Quarry Bank,Marsh End,,
2027-02-13,Larkfield,Redbrook Rangers,,
2027-02-13,Saltley Arms,Kiln Road,,
2027-02-13,Juniper Vale,Thornby Celtic,,
2027-02-13,Barrow Mill,Ivybank United,,
2027-02-13,Harbour Swifts,Cinder Lane,,
2027-02-13,Dunmere Town,Gorse Hill,,
2027-02-13,Fenwick Albion,Eastgate Athletic,,
2027-02-20,Ashby Rovers,Northcote Wanderers,,
2027-02-20,Marsh End,Oakhanger,,
2027-02-20,Pennywell,Larkfield,,
2027-02-20,Kiln Road,Quarry Bank,,
2027-02-20,Redbrook Rangers,Juniper Vale,,
2027-02-20,Ivybank United,Saltley Arms,,
2027-02-20,Thornby Celtic,Harbour Swifts,,
2027-02-20,Gorse Hill,Barrow Mill,,
2027-02-20,Cinder Lane,Fenwick Albion,,
2027-02-20,Eastgate Athletic,Dunmere Town,,
2027-02-27,Marsh End,Ashby Rovers,,
2027-02-27,Larkfield,Northcote Wanderers,,
2027-02-27,Oakhanger,Kiln Road,,
2027-02-27,Juniper Vale,Pennywell,,
2027-02-27,Quarry Bank,Ivybank United,,
2027-02-27,Harbour Swifts,Redbrook Rangers,,
2027-02-27,Saltley Arms,Gorse Hill,,
2027-02-27,Fenwick Albion,Thornby Celtic,,
2027-02-27,Barrow Mill,Eastgate Athletic,,
2027-02-27,Dunmere Town,Cinder Lane,,
2027-03-06,Ashby Rovers,Larkfield,,
2027-03-06,Kiln Road,Marsh End,,
2027-03-06,Northcote Wanderers,Juniper Vale,,
2027-03-06,Ivybank United,Oakhanger,,
2027-03-06,Pennywell,Harbour Swifts,,
2027-03-06,Gorse Hill,Quarry Bank,,
2027-03-06,Redbrook Rangers,Fenwick Albion,,
2027-03-06,Eastgate Athletic,Saltley Arms,,
2027-03-06,Thornby Celtic,Dunmere Town,,
2027-03-06,Cinder Lane,Barrow Mill,,
2027-03-13,Kiln Road,Ashby Rovers,,
2027-03-13,Juniper Vale,Larkfield,,
2027-03-13,Marsh End,Ivybank United,,
2027-03-13,Harbour Swifts,Northcote Wanderers,,
2027-03-13,Oakhanger,Gorse Hill,,
2027-03-13,Fenwick Albion,Pennywell,,
2027-03-13,Quarry Bank,Eastgate Athletic,,
2027-03-13,Dunmere Town,Redbrook Rangers,,
2027-03-13,Saltley Arms,Cinder Lane,,
2027-03-13,Barrow Mill,Thornby Celtic,,
2027-03-20,Ashby Rovers,Juniper Vale,,
2027-03-20,Ivybank United,Kiln Road,,
2027-03-20,Larkfield,Harbour Swifts,,
2027-03-20,Gorse Hill,Marsh End,,
2027-03-20,Northcote Wanderers,Fenwick Albion,,
2027-03-20,Eastgate Athletic,Oakhanger,,
2027-03-20,Pennywell,Dunmere Town,,
2027-03-20,Cinder Lane,Quarry Bank,,
2027-03-20,Redbrook Rangers,Barrow Mill,,
2027-03-20,Thornby Celtic,Saltley Arms,,
2027-03-27,Ivybank United,Ashby Rovers,,
2027-03-27,Harbour Swifts,Juniper Vale,,
2027-03-27,Kiln Road,Gorse Hill,,
2027-03-27,Fenwick Albion,Larkfield,,
2027-03-27,Marsh End,Eastgate Athletic,,
2027-03-27,Dunmere Town,Northcote Wanderers,,
2027-03-27,Oakhanger,Cinder Lane,,
2027-03-27,Barrow Mill,Pennywell,,
2027-03-27,Quarry Bank,Thornby Celtic,,
2027-03-27,Saltley Arms,Redbrook Rangers,,
2027-04-03,Ashby Rovers,Harbour Swifts,,
2027-04-03,Gorse Hill,Ivybank United,,
2027-04-03,Juniper Vale,Fenwick Albion,,
2027-04-03,Eastgate Athletic,Kiln Road,,
2027-04-03,Larkfield,Dunmere Town,,
2027-04-03,Cinder Lane,Marsh End,,
2027-04-03,Northcote Wanderers,Barrow Mill,,
2027-04-03,Thornby Celtic,Oakhanger,,
2027-04-03,Pennywell,Saltley Arms,,
2027-04-03,Redbrook Rangers,Quarry Bank,,
2027-04-10,Gorse Hill,Ashby Rovers,,
2027-04-10,Fenwick Albion,Harbour Swifts,,
2027-04-10,Ivybank United,Eastgate Athletic,,
2027-04-10,Dunmere Town,Juniper Vale,,
2027-04-10,Kiln Road,Cinder Lane,,
2027-04-10,Barrow Mill,Larkfield,,
2027-04-10,Marsh End,Thornby Celtic,,
2027-04-10,Saltley Arms,Northcote Wanderers,,
2027-04-10,Oakhanger,Redbrook Rangers,,
2027-04-10,Quarry Bank,Pennywell,,
2027-04-17,Ashby Rovers,Fenwick Albion,,
2027-04-17,Eastgate Athletic,Gorse Hill,,
2027-04-17,Harbour Swifts,Dunmere Town,,
2027-04-17,Cinder Lane,Ivybank United,,
2027-04-17,Juniper Vale,Barrow Mill,,
2027-04-17,Thornby Celtic,Kiln Road,,
2027-04-17,Larkfield,Saltley Arms,,
2027-04-17,Redbrook Rangers,Marsh End,,
2027-04-17,Northcote Wanderers,Quarry Bank,,
2027-04-17,Pennywell,Oakhanger,,
2027-04-24,Eastgate Athletic,Ashby Rovers,,
2027-04-24,Dunmere Town,Fenwick Albion,,
2027-04-24,Gorse Hill,Cinder Lane,,
2027-04-24,Barrow Mill,Harbour Swifts,,
2027-04-24,Ivybank United,Thornby Celtic,,
2027-04-24,Saltley Arms,Juniper Vale,,
2027-04-24,Kiln Road,Redbrook Rangers,,
2027-04-24,Quarry Bank,Larkfield,,
2027-04-24,Marsh End,Pennywell,,
2027-04-24,Oakhanger,Northcote Wanderers,,
2027-05-01,Ashby Rovers,Dunmere Town,,
2027-05-01,Cinder Lane,Eastgate Athletic,,
2027-05-01,Fenwick Albion,Barrow Mill,,
2027-05-01,Thornby Celtic,Gorse Hill,,
2027-05-01,Harbour Swifts,Saltley Arms,,
2027-05-01,Redbrook Rangers,Ivybank United,,
2027-05-01,Juniper Vale,Quarry Bank,,
2027-05-01,Pennywell,Kiln Road,,
2027-05-01,Larkfield,Oakhanger,,
2027-05-01,Northcote Wanderers,Marsh End,,
2027-05-08,Cinder Lane,Ashby Rovers,,
2027-05-08,Barrow Mill,Dunmere Town,,
2027-05-08,Eastgate Athletic,Thornby Celtic,,
2027-05-08,Saltley Arms,Fenwick Albion,,
2027-05-08,Gorse Hill,Redbrook Rangers,,
2027-05-08,Quarry Bank,Harbour Swifts,,
2027-05-08,Ivybank United,Pennywell,,
2027-05-08,Oakhanger,Juniper Vale,,
2027-05-08,Kiln Road,Northcote Wanderers,,
2027-05-08,Marsh End,Larkfield,,
2027-05-15,Ashby Rovers,Barrow Mill,,
2027-05-15,Thornby Celtic,Cinder Lane,,
2027-05-15,Dunmere Town,Saltley Arms,,
2027-05-15,Redbrook Rangers,Eastgate Athletic,,
2027-05-15,Fenwick Albion,Quarry Bank,,
2027-05-15,Pennywell,Gorse Hill,,
2027-05-15,Harbour Swifts,Oakhanger,,
2027-05-15,Northcote Wanderers,Ivybank United,,
2027-05-15,Juniper Vale,Marsh End,,
2027-05-15,Larkfield,Kiln Road,,
