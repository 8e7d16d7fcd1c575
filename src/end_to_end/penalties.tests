// What a penalty does to the results and the series.
import server/scenarios { CommandResult, run_command }
import ../main { with_files }
import ../samples { edited, fleet, procession }
import ./helpers { expect_results, expect_series }

test "penalized boats have no place and no doubts, and the rest move up" with scenarios {
  entries = "{fleet(boats: 4)}\nstart 10:00:00\ndsq 1101\nocs 4404"
  log = "{procession("10:00:00", "1101 3303 2202")}10:05:30 w 4404"
  expected = """
    Firefly race 1, started 10:00:00
    Place  Sail  Name   Finish    Elapsed  Notes
        1  3303  York   10:10:15    10:15
        2  2202  Leeds  10:10:30    10:30
        -  1101  Bath   -               -  DSQ
        -  4404  Kent   -               -  OCS
    """
  expect_results(entries, log, expected, is_settled: true)

  series = """
    Firefly: 1 race, 0 discards
    Place  Sail  Name      R1  Total  Net  Notes
        1  3303  York       1      1    1
        2  2202  Leeds      2      2    2
        3  1101  Bath   5 DSQ      5    5
        3  4404  Kent   5 OCS      5    5
    """
  expect_series(entries, log, series)
}

test "a black flag carries to the race's last start, and no other penalty does" with scenarios {
  entries = """
    {fleet(boats: 4)}
    start 09:20:00 abandoned
    bfd 1101 4404
    ocs 2202
    start 09:40:00 abandoned
    start 10:00:00
    dne 4404
    retired 1101
    start 10:30:00
    """
  log = procession("10:00:00", "4404 2202 3303") + procession("10:30:00", "1101 4404 3303 2202")
  expected = """
    Firefly race 1, started 09:20:00: abandoned

    Firefly race 1, started 09:40:00: abandoned

    Firefly race 1, started 10:00:00
    Place  Sail  Name   Finish    Elapsed  Notes
        1  2202  Leeds  10:10:15    10:15
        2  3303  York   10:10:30    10:30
        -  4404  Kent   -               -  DNE
        -  1101  Bath   -               -  BFD

    Firefly race 2, started 10:30:00
    Place  Sail  Name   Finish    Elapsed  Notes
        1  1101  Bath   10:40:00    10:00
        2  4404  Kent   10:40:15    10:15
        3  3303  York   10:40:30    10:30
        4  2202  Leeds  10:40:45    10:45
    """
  expect_results(entries, log, expected, is_settled: true)

  series = """
    Firefly: 2 races, 0 discards
    Place  Sail  Name      R1  R2  Total  Net  Notes
        1  2202  Leeds      1   4      5    5
        2  3303  York       2   3      5    5
        3  1101  Bath   5 BFD   1      6    6
        4  4404  Kent   5 DNE   2      7    7
    """
  expect_series(entries, log, series)
}

test "a penalized boat keeps a finish whose number fits another boat" with scenarios {
  entries = "{edited(fleet(boats: 3), [("2202", "2201")])}\nstart 10:00:00\ndsq 1101"
  log = "10:05:00 w 1101\n10:05:20 w 3303\n10:06:30 w 2201\n10:10:00 line 01\n10:10:30 line 3303"
  expected = """
    PROVISIONAL RESULTS

    Firefly race 1, started 10:00:00
    Place  Sail  Name   Finish    Elapsed  Notes
        1  3303  York   10:10:30    10:30
        -  1101  Bath   -               -  DSQ
        -  2201  Leeds  -               -  no finish; last seen at w on lap 1; see doubt 1

    LAP HISTORIES
    ~ marks a time that was inferred, not seen. [ ] shows what was typed, if it wasn't her sail.

    Firefly race 1, started 10:00:00
    Sail  Lap  Lap time  Roundings
    1101    1     10:00  w  10:05:00  line  10:10:00 [01]
    2201    1         -  w  10:06:30
    3303    1     10:30  w  10:05:20  line  10:10:30

    """
  with_files(entries, log, () => {
    expect run_command("regatta log --show results --show laps")
      == CommandResult { stdout: expected }
  })
}
