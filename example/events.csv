date,label
2026-06-09,Finance minister resigns
2026-08-18,Summer floods
2026-09-03,Tax cuts announced
2026-10-24,New Progress leader
2026-11-25,First TV debate
