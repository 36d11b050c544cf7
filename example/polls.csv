pollster,start,end,sample,method,Union,Progress,Homeland,Greens,Islanders
Quill Research,2026-04-09,2026-04-10,2077,online,33,30,17,8,5
Northlight,2026-04-09,2026-04-12,1050,phone,36,27,13,9,
Meridian,2026-04-13,2026-04-17,852,phone,38,26,14,9,6
Quill Research,2026-04-20,2026-04-21,2118,online,36,31,17,9,5
Civic Survey,2026-04-20,2026-04-28,1245,in person,39,28,15,9,5
Northlight,2026-04-25,2026-04-28,1000,phone,39,27,13,9,
Quill Research,2026-04-27,2026-04-28,2074,online,35,30,17,8,4
Foxglove,2026-04-29,2026-05-01,1637,online,37.8,30.4,15.7,9.1,6.1
Quill Research,2026-05-04,2026-05-05,2086,online,36,31,17,8,6
Meridian,2026-05-02,2026-05-06,811,phone,38,33,12,8,6
Northlight,2026-05-07,2026-05-10,1008,phone,40,26,18,9,
Foxglove,2026-05-11,2026-05-13,1621,online,38.0,30.0,14.9,7.8,7.5
Quill Research,2026-05-15,2026-05-16,2114,online,37,30,18,8,5
Meridian,2026-05-19,2026-05-23,825,phone,37,28,15,9,5
Quill Research,2026-05-22,2026-05-23,2042,online,37,30,17,9,5
Foxglove,2026-05-23,2026-05-25,1583,online,37.5,31.0,15.4,8.4,5.4
Northlight,2026-05-23,2026-05-26,1023,phone,39,29,15,9,
Civic Survey,2026-05-22,2026-05-30,1227,in person,39,26,15,10,5
Quill Research,2026-05-30,2026-05-31,2049,online,37,31,17,7,5
Foxglove,2026-06-03,2026-06-05,1629,online,36.1,31.3,16.2,7.8,5.9
Meridian,2026-06-04,2026-06-08,809,phone,35,31,14,10,4
Northlight,2026-06-05,2026-06-08,1052,phone,38,30,14,9,
Quill Research,2026-06-08,2026-06-09,2085,online,32,32,18,9,6
Foxglove,2026-06-13,2026-06-15,1634,online,33.8,32.9,14.4,8.0,5.9
Quill Research,2026-06-15,2026-06-16,2150,online,32,32,17,8,5
Northlight,2026-06-19,2026-06-22,1003,phone,33,31,16,8,
Meridian,2026-06-19,2026-06-23,808,phone,34,35,14,7,6
Quill Research,2026-06-22,2026-06-23,2121,online,31,33,18,8,5
Foxglove,2026-06-25,2026-06-27,1572,online,31.9,32.3,17.4,7.2,5.7
Civic Survey,2026-06-23,2026-07-01,1201,in person,31,31,17,11,6
Quill Research,2026-07-03,2026-07-04,2098,online,29,34,20,9,6
Northlight,2026-07-05,2026-07-08,1059,phone,35,29,16,9,
Foxglove,2026-07-09,2026-07-11,1612,online,31.9,32.2,15.8,8.2,5.1
Meridian,2026-07-08,2026-07-12,755,phone,30,33,17,9,3
Quill Research,2026-07-13,2026-07-14,2042,online,30,33,20,7,5
Northlight,2026-07-17,2026-07-20,991,phone,34,32,17,9,
Foxglove,2026-07-19,2026-07-21,1589,online,31.0,33.3,17.1,7.5,5.8
Quill Research,2026-07-23,2026-07-24,2072,online,31,32,20,9,4
Meridian,2026-07-26,2026-07-30,774,phone,35,33,17,8,6
Civic Survey,2026-07-23,2026-07-31,1258,in person,31,29,18,11,5
Northlight,2026-07-29,2026-08-01,967,phone,34,34,14,9,
Quill Research,2026-08-01,2026-08-02,2124,online,30,34,19,8,5
Foxglove,2026-08-01,2026-08-03,1609,online,31.3,32.4,18.3,7.9,5.0
Quill Research,2026-08-10,2026-08-11,2065,online,29,31,19,8,5
Northlight,2026-08-11,2026-08-14,1039,phone,34,31,16,9,
Foxglove,2026-08-13,2026-08-15,1607,online,31.7,32.2,18.8,8.0,5.5
Quill Research,2026-08-19,2026-08-20,2066,online,32,33,20,10,4
Meridian,2026-08-23,2026-08-25,1480,online,33,33,19,10,4
Foxglove,2026-08-25,2026-08-27,1543,online,33.5,32.3,17.9,9.3,5.6
Quill Research,2026-08-26,2026-08-27,2075,online,31,32,17,10,5
Northlight,2026-08-26,2026-08-29,1037,phone,35,30,17,10,
Civic Survey,2026-08-23,2026-08-31,1199,in person,34,29,17,12,5
Meridian,2026-09-05,2026-09-07,1464,online,30,31,18,10,6
Quill Research,2026-09-06,2026-09-07,2103,online,31,31,18,11,4
Foxglove,2026-09-06,2026-09-08,1635,online,32.4,30.6,17.9,9.6,5.1
Northlight,2026-09-11,2026-09-14,964,phone,36,29,17,11,
Quill Research,2026-09-15,2026-09-16,2049,online,33,31,18,10,5
Foxglove,2026-09-17,2026-09-19,1594,online,34.1,30.7,17.0,9.9,6.3
Meridian,2026-09-19,2026-09-21,1519,online,33,31,16,10,4
Quill Research,2026-09-26,2026-09-27,2042,online,34,31,18,11,5
Civic Survey,2026-09-20,2026-09-28,1248,in person,35,30,16,13,5
Northlight,2026-09-26,2026-09-29,954,phone,32,32,18,11,
Foxglove,2026-09-30,2026-10-02,1558,online,35.3,33.2,15.9,10.0,5.2
Quill Research,2026-10-05,2026-10-06,2070,online,34,30,18,11,5
Meridian,2026-10-06,2026-10-08,1552,online,33,30,17,11,5
Northlight,2026-10-08,2026-10-11,966,phone,35,32,19,10,
Quill Research,2026-10-14,2026-10-15,2049,online,34,32,17,11,5
Foxglove,2026-10-14,2026-10-16,1593,online,33.8,32.5,16.5,11.0,5.7
Meridian,2026-10-20,2026-10-22,1508,online,35,34,15,11,5
Quill Research,2026-10-21,2026-10-22,2136,online,32,33,17,12,4
Northlight,2026-10-20,2026-10-23,958,phone,37,33,15,11,
Civic Survey,2026-10-18,2026-10-26,1205,in person,34,31,14,15,5
Foxglove,2026-10-27,2026-10-29,1598,online,35.3,32.4,13.7,10.6,4.8
Daily Pulse,2026-10-31,2026-11-02,1500,online,32.6,36.9,13.5,11.7,4.8
Quill Research,2026-11-01,2026-11-02,2104,online,34,33,15,10,5
Daily Pulse,2026-11-01,2026-11-03,1500,online,31.9,36.7,14.4,11.6,5.0
Daily Pulse,2026-11-02,2026-11-04,1500,online,31.9,36.6,13.3,11.8,4.9
Northlight,2026-11-01,2026-11-04,966,phone,37,32,13,11,
Daily Pulse,2026-11-03,2026-11-05,1500,online,32.4,37.1,13.2,11.5,5.3
Meridian,2026-11-03,2026-11-05,1469,online,32,36,14,11,5
Daily Pulse,2026-11-04,2026-11-06,1500,online,32.4,36.8,13.1,12.6,4.7
Daily Pulse,2026-11-05,2026-11-07,1500,online,31.8,37.2,13.3,12.3,4.9
Daily Pulse,2026-11-06,2026-11-08,1500,online,31.3,36.8,13.5,13.2,4.7
Daily Pulse,2026-11-07,2026-11-09,1500,online,31.5,37.0,14.5,12.0,4.2
Daily Pulse,2026-11-08,2026-11-10,1500,online,30.5,35.6,15.7,11.4,3.2
Quill Research,2026-11-09,2026-11-10,2051,online,31,37,15,12,5
Daily Pulse,2026-11-09,2026-11-11,1500,online,31.2,36.1,15.6,11.1,3.0
Daily Pulse,2026-11-10,2026-11-12,1500,online,31.3,36.1,14.2,11.4,4.1
Foxglove,2026-11-10,2026-11-12,1644,online,35.9,34.4,13.1,10.2,5.9
Daily Pulse,2026-11-11,2026-11-13,1500,online,31.5,37.9,13.4,11.7,4.8
Daily Pulse,2026-11-12,2026-11-14,1500,online,30.7,38.1,12.3,11.5,4.6
Daily Pulse,2026-11-13,2026-11-15,1500,online,31.6,38.6,11.8,12.0,4.3
Daily Pulse,2026-11-14,2026-11-16,1500,online,32.4,38.1,12.0,11.5,4.1
Daily Pulse,2026-11-15,2026-11-17,1500,online,31.5,38.1,13.5,12.0,4.4
Quill Research,2026-11-16,2026-11-17,2088,online,34,34,14,10,4
Daily Pulse,2026-11-16,2026-11-18,1500,online,31.0,37.9,13.8,11.3,4.5
Daily Pulse,2026-11-17,2026-11-19,1500,online,30.1,38.0,13.3,11.5,4.3
Northlight,2026-11-16,2026-11-19,956,phone,37,34,11,11,
Daily Pulse,2026-11-18,2026-11-20,1500,online,31.2,37.7,12.2,10.8,4.2
Daily Pulse,2026-11-19,2026-11-21,1500,online,31.0,38.0,12.0,11.5,4.3
Daily Pulse,2026-11-20,2026-11-22,1500,online,30.8,37.7,12.5,12.5,4.2
Meridian,2026-11-20,2026-11-22,1480,online,33,35,14,11,5
Daily Pulse,2026-11-21,2026-11-23,1500,online,30.7,38.7,12.4,12.6,4.2
Daily Pulse,2026-11-22,2026-11-24,1500,online,30.5,39.8,13.0,11.7,3.1
Daily Pulse,2026-11-23,2026-11-25,1500,online,31.4,38.5,12.6,10.9,3.6
Civic Survey,2026-11-18,2026-11-26,1212,in person,32,33,14,13,4
Daily Pulse,2026-11-24,2026-11-26,1500,online,30.7,37.1,12.8,10.7,3.5
Foxglove,2026-11-24,2026-11-26,1619,online,33.8,36.5,12.3,10.1,4.6
Quill Research,2026-11-25,2026-11-26,2099,online,29,38,15,12,5
Daily Pulse,2026-11-25,2026-11-27,1500,online,30.7,36.3,12.8,10.7,4.5
Daily Pulse,2026-11-26,2026-11-28,1500,online,30.9,37.9,13.0,11.6,4.3
Daily Pulse,2026-11-27,2026-11-29,1500,online,30.9,37.1,12.4,11.6,3.8
Daily Pulse,2026-11-28,2026-11-30,1500,online,30.8,36.7,12.2,12.1,3.7
Daily Pulse,2026-11-29,2026-12-01,1500,online,30.9,36.2,12.3,10.4,3.3
Daily Pulse,2026-11-30,2026-12-02,1500,online,28.8,36.4,13.1,10.2,3.9
Northlight,2026-11-29,2026-12-02,1044,phone,34,33,11,13,
Daily Pulse,2026-12-01,2026-12-03,1500,online,28.2,37.2,13.6,9.3,4.2
Quill Research,2026-12-02,2026-12-03,2067,online,28,36,15,12,4
Daily Pulse,2026-12-02,2026-12-04,1500,online,27.5,35.7,12.8,10.4,4.5
Daily Pulse,2026-12-03,2026-12-05,1500,online,29.9,37.2,13.0,10.8,4.2
Daily Pulse,2026-12-04,2026-12-06,1500,online,29.6,36.4,12.9,11.7,4.4
Meridian,2026-12-04,2026-12-06,1533,online,32,37,14,10,5
Daily Pulse,2026-12-05,2026-12-07,1500,online,27.0,38.7,13.1,11.5,4.6
Daily Pulse,2026-12-06,2026-12-08,1500,online,26.3,39.8,12.2,11.1,4.8
Daily Pulse,2026-12-07,2026-12-09,1500,online,26.6,39.8,10.8,10.2,4.4
Daily Pulse,2026-12-08,2026-12-10,1500,online,28.2,39.6,10.8,10.4,4.1
Foxglove,2026-12-08,2026-12-10,1564,online,29.6,34.6,12.8,11.6,6.2
Daily Pulse,2026-12-09,2026-12-11,1500,online,27.9,37.9,11.1,11.3,3.8
Daily Pulse,2026-12-10,2026-12-12,1500,online,28.7,38.8,11.7,12.2,3.3
Quill Research,2026-12-11,2026-12-12,2073,online,31,35,14,12,4
Daily Pulse,2026-12-11,2026-12-13,1500,online,28.6,39.0,12.1,12.7,3.3
Daily Pulse,2026-12-12,2026-12-14,1500,online,28.0,40.1,12.1,12.7,3.5
Daily Pulse,2026-12-13,2026-12-15,1500,online,28.8,40.9,12.6,12.5,3.9
Daily Pulse,2026-12-14,2026-12-16,1500,online,28.9,40.1,12.3,12.7,4.3
Daily Pulse,2026-12-15,2026-12-17,1500,online,28.7,40.4,12.3,12.3,4.2
Daily Pulse,2026-12-16,2026-12-18,1500,online,28.2,39.2,12.5,12.0,4.9
Northlight,2026-12-15,2026-12-18,965,phone,32,33,12,12,
Daily Pulse,2026-12-17,2026-12-19,1500,online,28.1,38.6,13.2,11.3,4.9
Daily Pulse,2026-12-18,2026-12-20,1500,online,28.6,36.8,13.2,10.7,5.3
Foxglove,2026-12-18,2026-12-20,1620,online,30.4,37.1,12.7,10.0,5.3
Daily Pulse,2026-12-19,2026-12-21,1500,online,28.6,37.1,12.5,11.3,5.3
Quill Research,2026-12-20,2026-12-21,2102,online,30,37,14,12,4
Daily Pulse,2026-12-20,2026-12-22,1500,online,28.9,38.4,11.8,11.2,4.8
Daily Pulse,2026-12-21,2026-12-23,1500,online,29.3,39.8,11.9,11.2,4.7
Meridian,2026-12-21,2026-12-23,1541,online,30,35,12,11,5
Daily Pulse,2026-12-22,2026-12-24,1500,online,28.1,38.1,11.7,11.6,4.1
Civic Survey,2026-12-17,2026-12-25,1244,in person,34,35,12,13,5
Daily Pulse,2026-12-23,2026-12-25,1500,online,28.1,38.0,11.8,11.5,4.0
Daily Pulse,2026-12-24,2026-12-26,1500,online,28.3,37.7,11.9,12.1,4.0
Daily Pulse,2026-12-25,2026-12-27,1500,online,28.5,39.4,12.9,11.4,4.1
Daily Pulse,2026-12-26,2026-12-28,1500,online,28.9,39.6,13.4,11.4,3.8
Quill Research,2026-12-27,2026-12-28,2062,online,28,36,15,11,5
Daily Pulse,2026-12-27,2026-12-29,1500,online,28.4,39.1,12.4,10.9,3.4
Daily Pulse,2026-12-28,2026-12-30,1500,online,28.7,37.4,11.1,11.0,3.3
Foxglove,2026-12-28,2026-12-30,1568,online,30.4,36.1,13.4,11.5,4.3
Daily Pulse,2026-12-29,2026-12-31,1500,online,29.4,37.6,11.3,11.8,3.5
Daily Pulse,2026-12-30,2027-01-01,1500,online,28.5,36.6,12.5,11.9,3.2
Daily Pulse,2026-12-31,2027-01-02,1500,online,29.1,37.5,13.6,11.1,3.3
Daily Pulse,2027-01-01,2027-01-03,1500,online,27.5,36.6,12.4,11.2,3.9
Northlight,2026-12-31,2027-01-03,972,phone,33,35,14,12,
Daily Pulse,2027-01-02,2027-01-04,1500,online,29.1,38.4,12.8,12.2,4.6
Daily Pulse,2027-01-03,2027-01-05,1500,online,29.0,37.3,13.0,13.1,4.6
Daily Pulse,2027-01-04,2027-01-06,1500,online,29.4,36.9,12.9,12.7,3.8
