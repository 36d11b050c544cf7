pollster,start,end,sample,method,Union,Progress,Greens,Homeland,Islanders
Quill Research,2026-04-09,2026-04-10,2077,online,33,30,8,17,5
Northlight,2026-04-09,2026-04-12,1050,phone,36,27,9,13,
Meridian,2026-04-13,2026-04-17,852,phone,38,26,9,14,6
Quill Research,2026-04-20,2026-04-21,2118,online,36,31,9,17,5
Civic Survey,2026-04-20,2026-04-28,1245,in person,39,28,9,15,5
Northlight,2026-04-25,2026-04-28,1000,phone,39,27,9,13,
Quill Research,2026-04-27,2026-04-28,2074,online,35,30,8,17,4
Foxglove,2026-04-29,2026-05-01,1637,online,37.8,30.4,9.1,15.7,6.1
Quill Research,2026-05-04,2026-05-05,2086,online,36,31,8,17,6
Meridian,2026-05-02,2026-05-06,811,phone,38,33,8,12,6
Northlight,2026-05-07,2026-05-10,1008,phone,40,26,9,18,
Foxglove,2026-05-11,2026-05-13,1621,online,38.0,30.0,7.8,14.9,7.5
Quill Research,2026-05-15,2026-05-16,2114,online,37,30,8,18,5
Meridian,2026-05-19,2026-05-23,825,phone,37,28,9,15,5
Quill Research,2026-05-22,2026-05-23,2042,online,37,30,9,17,5
Foxglove,2026-05-23,2026-05-25,1583,online,37.5,31.0,8.4,15.4,5.4
Northlight,2026-05-23,2026-05-26,1023,phone,39,29,9,15,
Civic Survey,2026-05-22,2026-05-30,1227,in person,39,26,10,15,5
Quill Research,2026-05-30,2026-05-31,2049,online,37,31,7,17,5
Foxglove,2026-06-03,2026-06-05,1629,online,36.1,31.3,7.8,16.2,5.9
Meridian,2026-06-04,2026-06-08,809,phone,35,31,10,14,4
Northlight,2026-06-05,2026-06-08,1052,phone,38,30,9,14,
Quill Research,2026-06-08,2026-06-09,2085,online,32,32,9,18,6
Foxglove,2026-06-13,2026-06-15,1634,online,33.8,32.9,8.0,14.4,5.9
Quill Research,2026-06-15,2026-06-16,2150,online,32,32,8,17,5
Northlight,2026-06-19,2026-06-22,1003,phone,33,31,8,16,
Meridian,2026-06-19,2026-06-23,808,phone,34,35,7,14,6
Quill Research,2026-06-22,2026-06-23,2121,online,31,33,8,18,5
Foxglove,2026-06-25,2026-06-27,1572,online,31.9,32.3,7.2,17.4,5.7
Civic Survey,2026-06-23,2026-07-01,1201,in person,31,31,11,17,6
Quill Research,2026-07-03,2026-07-04,2098,online,29,34,9,20,6
Northlight,2026-07-05,2026-07-08,1059,phone,35,29,9,16,
Foxglove,2026-07-09,2026-07-11,1612,online,31.9,32.2,8.2,15.8,5.1
Meridian,2026-07-08,2026-07-12,755,phone,30,33,9,17,3
Quill Research,2026-07-13,2026-07-14,2042,online,30,33,7,20,5
Northlight,2026-07-17,2026-07-20,991,phone,34,32,9,17,
Foxglove,2026-07-19,2026-07-21,1589,online,31.0,33.3,7.5,17.1,5.8
Quill Research,2026-07-23,2026-07-24,2072,online,31,32,9,20,4
Meridian,2026-07-26,2026-07-30,774,phone,35,33,8,17,6
Civic Survey,2026-07-23,2026-07-31,1258,in person,31,29,11,18,5
Northlight,2026-07-29,2026-08-01,967,phone,34,34,9,14,
Quill Research,2026-08-01,2026-08-02,2124,online,30,34,8,19,5
Foxglove,2026-08-01,2026-08-03,1609,online,31.3,32.4,7.9,18.3,5.0
Quill Research,2026-08-10,2026-08-11,2065,online,29,31,8,19,5
Northlight,2026-08-11,2026-08-14,1039,phone,34,31,9,16,
Foxglove,2026-08-13,2026-08-15,1607,online,31.7,32.2,8.0,18.8,5.5
Quill Research,2026-08-19,2026-08-20,2066,online,32,33,10,20,4
Meridian,2026-08-23,2026-08-25,1480,online,33,33,10,19,4
Foxglove,2026-08-25,2026-08-27,1543,online,33.5,32.3,9.3,17.9,5.6
Quill Research,2026-08-26,2026-08-27,2075,online,31,32,10,17,5
Northlight,2026-08-26,2026-08-29,1037,phone,35,30,10,17,
Civic Survey,2026-08-23,2026-08-31,1199,in person,34,29,12,17,5
Meridian,2026-09-05,2026-09-07,1464,online,30,31,10,18,6
Quill Research,2026-09-06,2026-09-07,2103,online,31,31,11,18,4
Foxglove,2026-09-06,2026-09-08,1635,online,32.4,30.6,9.6,17.9,5.1
Northlight,2026-09-11,2026-09-14,964,phone,36,29,11,17,
Quill Research,2026-09-15,2026-09-16,2049,online,33,31,10,18,5
Foxglove,2026-09-17,2026-09-19,1594,online,34.1,30.7,9.9,17.0,6.3
Meridian,2026-09-19,2026-09-21,1519,online,33,31,10,16,4
Quill Research,2026-09-26,2026-09-27,2042,online,34,31,11,18,5
Civic Survey,2026-09-20,2026-09-28,1248,in person,35,30,13,16,5
Northlight,2026-09-26,2026-09-29,954,phone,32,32,11,18,
Foxglove,2026-09-30,2026-10-02,1558,online,35.3,33.2,10.0,15.9,5.2
Quill Research,2026-10-05,2026-10-06,2070,online,34,30,11,18,5
Meridian,2026-10-06,2026-10-08,1552,online,33,30,11,17,5
Northlight,2026-10-08,2026-10-11,966,phone,35,32,10,19,
Quill Research,2026-10-14,2026-10-15,2049,online,34,32,11,17,5
Foxglove,2026-10-14,2026-10-16,1593,online,33.8,32.5,11.0,16.5,5.7
Meridian,2026-10-20,2026-10-22,1508,online,35,34,11,15,5
Quill Research,2026-10-21,2026-10-22,2136,online,32,33,12,17,4
Northlight,2026-10-20,2026-10-23,958,phone,37,33,11,15,
Civic Survey,2026-10-18,2026-10-26,1205,in person,34,31,15,14,5
Foxglove,2026-10-27,2026-10-29,1598,online,35.3,32.4,10.6,13.7,4.8
Daily Pulse,2026-10-31,2026-11-02,1500,online,32.6,36.9,11.7,13.5,4.8
Quill Research,2026-11-01,2026-11-02,2104,online,34,33,10,15,5
Daily Pulse,2026-11-01,2026-11-03,1500,online,31.9,36.7,11.6,14.4,5.0
Daily Pulse,2026-11-02,2026-11-04,1500,online,31.9,36.6,11.8,13.3,4.9
Northlight,2026-11-01,2026-11-04,966,phone,37,32,11,13,
Daily Pulse,2026-11-03,2026-11-05,1500,online,32.4,37.1,11.5,13.2,5.3
Meridian,2026-11-03,2026-11-05,1469,online,32,36,11,14,5
Daily Pulse,2026-11-04,2026-11-06,1500,online,32.4,36.8,12.6,13.1,4.7
Daily Pulse,2026-11-05,2026-11-07,1500,online,31.8,37.2,12.3,13.3,4.9
Daily Pulse,2026-11-06,2026-11-08,1500,online,31.3,36.8,13.2,13.5,4.7
Daily Pulse,2026-11-07,2026-11-09,1500,online,31.5,37.0,12.0,14.5,4.2
Daily Pulse,2026-11-08,2026-11-10,1500,online,30.5,35.6,11.4,15.7,3.2
Quill Research,2026-11-09,2026-11-10,2051,online,31,37,12,15,5
Daily Pulse,2026-11-09,2026-11-11,1500,online,31.2,36.1,11.1,15.6,3.0
Daily Pulse,2026-11-10,2026-11-12,1500,online,31.3,36.1,11.4,14.2,4.1
Foxglove,2026-11-10,2026-11-12,1644,online,35.9,34.4,10.2,13.1,5.9
Daily Pulse,2026-11-11,2026-11-13,1500,online,31.5,37.9,11.7,13.4,4.8
Daily Pulse,2026-11-12,2026-11-14,1500,online,30.7,38.1,11.5,12.3,4.6
Daily Pulse,2026-11-13,2026-11-15,1500,online,31.6,38.6,12.0,11.8,4.3
Daily Pulse,2026-11-14,2026-11-16,1500,online,32.4,38.1,11.5,12.0,4.1
Daily Pulse,2026-11-15,2026-11-17,1500,online,31.5,38.1,12.0,13.5,4.4
Quill Research,2026-11-16,2026-11-17,2088,online,34,34,10,14,4
Daily Pulse,2026-11-16,2026-11-18,1500,online,31.0,37.9,11.3,13.8,4.5
Daily Pulse,2026-11-17,2026-11-19,1500,online,30.1,38.0,11.5,13.3,4.3
Northlight,2026-11-16,2026-11-19,956,phone,37,34,11,11,
Daily Pulse,2026-11-18,2026-11-20,1500,online,31.2,37.7,10.8,12.2,4.2
Daily Pulse,2026-11-19,2026-11-21,1500,online,31.0,38.0,11.5,12.0,4.3
Daily Pulse,2026-11-20,2026-11-22,1500,online,30.8,37.7,12.5,12.5,4.2
Meridian,2026-11-20,2026-11-22,1480,online,33,35,11,14,5
Daily Pulse,2026-11-21,2026-11-23,1500,online,30.7,38.7,12.6,12.4,4.2
Daily Pulse,2026-11-22,2026-11-24,1500,online,30.5,39.8,11.7,13.0,3.1
Daily Pulse,2026-11-23,2026-11-25,1500,online,31.4,38.5,10.9,12.6,3.6
Civic Survey,2026-11-18,2026-11-26,1212,in person,32,33,13,14,4
Daily Pulse,2026-11-24,2026-11-26,1500,online,30.7,37.1,10.7,12.8,3.5
Foxglove,2026-11-24,2026-11-26,1619,online,33.8,36.5,10.1,12.3,4.6
Quill Research,2026-11-25,2026-11-26,2099,online,29,38,12,15,5
Daily Pulse,2026-11-25,2026-11-27,1500,online,30.7,36.3,10.7,12.8,4.5
Daily Pulse,2026-11-26,2026-11-28,1500,online,30.9,37.9,11.6,13.0,4.3
Daily Pulse,2026-11-27,2026-11-29,1500,online,30.9,37.1,11.6,12.4,3.8
Daily Pulse,2026-11-28,2026-11-30,1500,online,30.8,36.7,12.1,12.2,3.7
Daily Pulse,2026-11-29,2026-12-01,1500,online,30.9,36.2,10.4,12.3,3.3
Daily Pulse,2026-11-30,2026-12-02,1500,online,28.8,36.4,10.2,13.1,3.9
Northlight,2026-11-29,2026-12-02,1044,phone,34,33,13,11,
Daily Pulse,2026-12-01,2026-12-03,1500,online,28.2,37.2,9.3,13.6,4.2
Quill Research,2026-12-02,2026-12-03,2067,online,28,36,12,15,4
Daily Pulse,2026-12-02,2026-12-04,1500,online,27.5,35.7,10.4,12.8,4.5
Daily Pulse,2026-12-03,2026-12-05,1500,online,29.9,37.2,10.8,13.0,4.2
Daily Pulse,2026-12-04,2026-12-06,1500,online,29.6,36.4,11.7,12.9,4.4
Meridian,2026-12-04,2026-12-06,1533,online,32,37,10,14,5
Daily Pulse,2026-12-05,2026-12-07,1500,online,27.0,38.7,11.5,13.1,4.6
Daily Pulse,2026-12-06,2026-12-08,1500,online,26.3,39.8,11.1,12.2,4.8
Daily Pulse,2026-12-07,2026-12-09,1500,online,26.6,39.8,10.2,10.8,4.4
Daily Pulse,2026-12-08,2026-12-10,1500,online,28.2,39.6,10.4,10.8,4.1
Foxglove,2026-12-08,2026-12-10,1564,online,29.6,34.6,11.6,12.8,6.2
Daily Pulse,2026-12-09,2026-12-11,1500,online,27.9,37.9,11.3,11.1,3.8
Daily Pulse,2026-12-10,2026-12-12,1500,online,28.7,38.8,12.2,11.7,3.3
Quill Research,2026-12-11,2026-12-12,2073,online,31,35,12,14,4
Daily Pulse,2026-12-11,2026-12-13,1500,online,28.6,39.0,12.7,12.1,3.3
Daily Pulse,2026-12-12,2026-12-14,1500,online,28.0,40.1,12.7,12.1,3.5
Daily Pulse,2026-12-13,2026-12-15,1500,online,28.8,40.9,12.5,12.6,3.9
Daily Pulse,2026-12-14,2026-12-16,1500,online,28.9,40.1,12.7,12.3,4.3
Daily Pulse,2026-12-15,2026-12-17,1500,online,28.7,40.4,12.3,12.3,4.2
Daily Pulse,2026-12-16,2026-12-18,1500,online,28.2,39.2,12.0,12.5,4.9
Northlight,2026-12-15,2026-12-18,965,phone,32,33,12,12,
Daily Pulse,2026-12-17,2026-12-19,1500,online,28.1,38.6,11.3,13.2,4.9
Daily Pulse,2026-12-18,2026-12-20,1500,online,28.6,36.8,10.7,13.2,5.3
Foxglove,2026-12-18,2026-12-20,1620,online,30.4,37.1,10.0,12.7,5.3
Daily Pulse,2026-12-19,2026-12-21,1500,online,28.6,37.1,11.3,12.5,5.3
Quill Research,2026-12-20,2026-12-21,2102,online,30,37,12,14,4
Daily Pulse,2026-12-20,2026-12-22,1500,online,28.9,38.4,11.2,11.8,4.8
Daily Pulse,2026-12-21,2026-12-23,1500,online,29.3,39.8,11.2,11.9,4.7
Meridian,2026-12-21,2026-12-23,1541,online,30,35,11,12,5
Daily Pulse,2026-12-22,2026-12-24,1500,online,28.1,38.1,11.6,11.7,4.1
Civic Survey,2026-12-17,2026-12-25,1244,in person,34,35,13,12,5
Daily Pulse,2026-12-23,2026-12-25,1500,online,28.1,38.0,11.5,11.8,4.0
Daily Pulse,2026-12-24,2026-12-26,1500,online,28.3,37.7,12.1,11.9,4.0
Daily Pulse,2026-12-25,2026-12-27,1500,online,28.5,39.4,11.4,12.9,4.1
Daily Pulse,2026-12-26,2026-12-28,1500,online,28.9,39.6,11.4,13.4,3.8
Quill Research,2026-12-27,2026-12-28,2062,online,28,36,11,15,5
Daily Pulse,2026-12-27,2026-12-29,1500,online,28.4,39.1,10.9,12.4,3.4
Daily Pulse,2026-12-28,2026-12-30,1500,online,28.7,37.4,11.0,11.1,3.3
Foxglove,2026-12-28,2026-12-30,1568,online,30.4,36.1,11.5,13.4,4.3
Daily Pulse,2026-12-29,2026-12-31,1500,online,29.4,37.6,11.8,11.3,3.5
Daily Pulse,2026-12-30,2027-01-01,1500,online,28.5,36.6,11.9,12.5,3.2
Daily Pulse,2026-12-31,2027-01-02,1500,online,29.1,37.5,11.1,13.6,3.3
Daily Pulse,2027-01-01,2027-01-03,1500,online,27.5,36.6,11.2,12.4,3.9
Northlight,2026-12-31,2027-01-03,972,phone,33,35,12,14,
Daily Pulse,2027-01-02,2027-01-04,1500,online,29.1,38.4,12.2,12.8,4.6
Daily Pulse,2027-01-03,2027-01-05,1500,online,29.0,37.3,13.1,13.0,4.6
Daily Pulse,2027-01-04,2027-01-06,1500,online,29.4,36.9,12.7,12.9,3.8
