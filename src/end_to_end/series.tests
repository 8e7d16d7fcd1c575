// The printed series, with its discards, ties and redress.
import server/scenarios { run_command }
import ../main { with_files }
import ../samples { fleet, procession }
import ./helpers { expect_series }

test "a race that isn't scored has no column, but the notes cite its doubts" with scenarios {
  entries = "{fleet(boats: 3)}\nstart 10:00:00\nstart 10:30:00\nstart 11:00:00\nretired 2202"
  log = procession("10:00:00", "1101 2202")
    + "10:05:20 w 3303\n10:35:00 w 3303\n"
    + procession("11:00:00", "1101")
  expected = """
    Firefly: 2 races, 0 discards
    Place  Sail  Name      R1     R3  Total  Net  Notes
        1  1101  Bath       1      1      2    2
        2  2202  Leeds      2  4 RET      6    6
        3  3303  York   4 DNF  4 DNC      8    8  see doubt 1, 2
    """
  expect_series(entries, log, expected)
}

test "a fleet with no starts or no boats has no series, and its name is made safe" with scenarios {
  entries = "{fleet(boats: 3)}\nfleet \u{1b}B\nlaps 1 w\nfinish line\nstart 10:00:00"
  expect_series(entries, "", "Firefly: no races scored\n\n\u{fffd}B: no races scored")
}

test "only scored races earn a discard" with scenarios {
  entries = """
    {fleet(boats: 3)}
    discards 4
    start 10:00:00
    start 10:20:00 abandoned
    start 10:40:00
    start 11:10:00
    start 11:40:00
    fleet Laser
    laps 1 w
    finish line
    boat 4404 Kent
    boat 5505 Hull
    start 12:00:00
    """
  log = procession("10:00:00", "2202 1101 3303")
    + procession("10:40:00", "2202 3303 1101")
    + procession("11:10:00", "1101 2202 3303")
  expected = """
    Firefly: 3 races, 0 discards
    Place  Sail  Name   R1  R2  R3  Total  Net  Notes
        1  2202  Leeds   1   1   2      4    4
        2  1101  Bath    2   3   1      6    6
        3  3303  York    3   2   3      8    8

    Laser: no races scored
    """
  expect_series(entries, log, expected)
}

test "discards that don't rise are a mistake in the file" with scenarios {
  entries = "{fleet(boats: 3)}\ndiscards 4 4\nstart 10:00:00"
  with_files(entries, procession("10:00:00", "1101 2202 3303"), () => {
    outcome = run_command("regatta log --show series")
    expect outcome.exit_code == 2 and outcome.stdout == "" and outcome.stderr.contains("regatta:7")
  })
}

test "a boat discards her worst score, unless it's a DNE" with scenarios {
  entries = """
    {fleet(boats: 4)}
    discards 3 6
    start 10:00:00
    start 10:30:00
    dne 1101
    retired 4404
    start 11:00:00
    """
  log = procession("10:00:00", "1101 2202 3303")
    + procession("10:30:00", "1101 2202 3303")
    + procession("11:00:00", "1101 3303 2202")
    + "10:35:30 w 4404\n11:05:30 w 4404"
  expected = """
    Firefly: 3 races, 1 discard
    Place  Sail  Name        R1     R2     R3  Total  Net  Notes
        1  2202  Leeds        2      1    (3)      6    3
        2  3303  York       (3)      2      2      7    4
        3  1101  Bath       (1)  5 DNE      1      7    6
        4  4404  Kent   (5 DNC)  5 RET  5 DNF     15   10  see doubt 1
    """
  expect_series(entries, log, expected)
}

test "a tie goes by the scores that count, and then by the last race even if it's discarded"
    with scenarios {
  entries = """
    {fleet(boats: 5)}
    discards 3
    start 10:00:00
    start 10:30:00
    start 11:00:00
    fleet Laser
    laps 1 w
    finish line
    boat 8808 Oxford
    boat 7707 Exeter
    boat 6606 Durham
    boat 9909 Surrey
    start 12:00:00
    start 12:30:00
    """
  log = procession("10:00:00", "2202 1101 4404 3303 5505")
    + procession("10:30:00", "3303 1101 2202 5505 4404")
    + procession("11:00:00", "5505 4404 3303 1101 2202")
    + procession("12:00:00", "6606 9909")
    + procession("12:30:00", "9909 6606")
  expected = """
    Firefly: 3 races, 1 discard
    Place  Sail  Name    R1   R2   R3  Total  Net  Notes
        1  3303  York   (4)    1    3      8    4
        2  2202  Leeds    1    3  (5)      9    4
        3  1101  Bath     2    2  (4)      8    4
        4  5505  Hull   (5)    4    1     10    5
        5  4404  Kent     3  (5)    2     10    5

    Laser: 2 races, 0 discards
    Place  Sail  Name       R1     R2  Total  Net  Notes
        1  9909  Surrey      2      1      3    3
        2  6606  Durham      1      2      3    3
        3  8808  Oxford  5 DNC  5 DNC     10   10
        3  7707  Exeter  5 DNC  5 DNC     10   10
    """
  expect_series(entries, log, expected)
}

test "redress scores the average of her other races, before discards" with scenarios {
  entries = """
    {fleet(boats: 3)}
    discards 5
    start 10:00:00
    start 10:30:00
    retired 2202
    redress 2202
    start 11:00:00
    redress 3303
    start 11:30:00
    start 12:00:00
    """
  log = procession("10:00:00", "1101 2202 3303")
    + procession("10:30:00", "3303 1101")
    + "10:35:20 w 2202\n"
    + procession("11:00:00", "1101 2202 3303")
    + procession("11:30:00", "1101 2202 3303")
    + procession("12:00:00", "3303 1101 2202")
  expected = """
    Firefly: 5 races, 1 discard
    Place  Sail  Name    R1       R2     R3  R4   R5  Total  Net  Notes
        1  1101  Bath     1      (2)      1   1    2      7    5
        2  3303  York   (3)        1  2 RDG   3    1     10    7
        3  2202  Leeds    2  2.3 RDG      2   2  (3)   11.3  8.3
    """
  expect_series(entries, log, expected)
}
