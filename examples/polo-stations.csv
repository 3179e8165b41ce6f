station,machines
1,lockstitch
2,lockstitch
3,overlock; lockstitch
4,overlock
5,lockstitch; overlock
6,overlock
7,overlock
8,lockstitch
9,coverstitch
10,buttonhole; button
