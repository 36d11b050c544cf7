// A campaign for the tests of reports on a period.

// Blue overtakes Red after the debate. Gray stops being polled, and Bread, Peace starts. Delta's
// one poll stands before the debate, but ends after it.
pub const polls = """
  pollster,start,end,sample,method,Red,Blue,"Bread, Peace",Green,Gray
  Echo,2026-01-06,2026-01-08,800,,40,31,,9,5
  Acme,2026-01-05,2026-01-07,1500,,39,30,,10,4
  Best,2026-01-07,2026-01-09,1500,,36,34,,11,5
  Civic,2026-01-09,2026-01-11,1500,,38,31,,11,4
  Acme,2026-01-12,2026-01-14,1500,,39,30,,9,4
  Best,2026-01-14,2026-01-16,1500,,38,33,,9,4
  Civic,2026-01-16,2026-01-18,1500,,37,32,,10,4
  Acme,2026-01-19,2026-01-21,1500,,38,31,,9,5
  Best,2026-01-21,2026-01-23,1500,,38,33,,10,4
  Civic,2026-01-23,2026-01-25,1500,,38,32,,9,4
  Acme,2026-01-26,2026-01-28,1500,,39,31,,9,4
  Best,2026-01-28,2026-01-30,1500,,38,33,,10,5
  Civic,2026-01-30,2026-02-01,1500,,38,33,,10,5
  Acme,2026-02-02,2026-02-04,1500,,40,31,,10,4
  Best,2026-02-04,2026-02-06,1500,,36,32,,11,4
  Civic,2026-02-06,2026-02-08,1500,,38,33,,10,5
  Acme,2026-02-09,2026-02-11,1500,,39,31,,10,4
  Best,2026-02-11,2026-02-13,1500,,37,34,,10,4
  Civic,2026-02-13,2026-02-15,1500,,39,32,,11,5
  Acme,2026-02-16,2026-02-18,1500,,39,32,,11,4
  Best,2026-02-18,2026-02-20,1500,,38,33,,10,5
  Civic,2026-02-20,2026-02-22,1500,,38,32,,10,5
  Acme,2026-02-23,2026-02-25,1500,,39,30,,10,4
  Best,2026-02-25,2026-02-27,1500,,37,32,,10,4
  Civic,2026-02-27,2026-03-01,1500,,37,33,,9,4
  Acme,2026-03-02,2026-03-04,1500,,35,38,,12,4
  Best,2026-03-04,2026-03-06,1500,,32,40,,13,5
  Civic,2026-03-06,2026-03-08,1500,,32,39,,11,4
  Acme,2026-03-09,2026-03-11,1500,,35,39,,11,4
  Best,2026-03-11,2026-03-13,1500,,33,39,,13,
  Civic,2026-03-13,2026-03-15,1500,,33,39,,12,
  Acme,2026-03-16,2026-03-18,1500,,33,38,6,11,
  Best,2026-03-18,2026-03-20,1500,,33,41,5,12,
  Civic,2026-03-20,2026-03-22,1500,,34,40,5,11,
  Acme,2026-03-23,2026-03-25,1500,,34,38,6,13,
  Best,2026-03-25,2026-03-27,1500,,31,40,5,13,
  Civic,2026-03-27,2026-03-29,1500,,32,38,6,11,
  Acme,2026-03-30,2026-04-01,1500,,34,38,6,11,
  Best,2026-04-01,2026-04-03,1500,,32,40,6,12,
  Civic,2026-04-03,2026-04-05,1500,,33,39,5,12,
  Acme,2026-04-06,2026-04-08,1500,,34,38,6,11,
  Best,2026-04-08,2026-04-10,1500,,32,40,5,12,
  Civic,2026-04-10,2026-04-12,1500,,33,39,6,12,
  Acme,2026-04-13,2026-04-15,1500,,34,37,6,12,
  Best,2026-04-15,2026-04-17,1500,,31,41,6,11,
  Civic,2026-04-17,2026-04-19,1500,,34,39,5,13,
  Acme,2026-04-20,2026-04-22,1500,,35,37,6,11,
  Best,2026-04-22,2026-04-24,1500,,32,39,6,12,
  Civic,2026-04-24,2026-04-26,1500,,32,39,5,13,
  Delta,2026-02-20,2026-03-02,1000,,30,40,,10,4\n
  """

const events = """
  date,label
  2026-01-20,Budget
  2026-03-01,TV debate
  2026-03-02,Minister resigns\n
  """

pub const files: [(Str, [u8])] = [("polls.csv", polls), ("events.csv", events)]
