// These tests run the real main on a simulated machine.
import server/scenarios { CommandResult, run_command, start_command, write_file }

fn with_tool(scene: fn()) {
  scenarios.run(
    main,
    autostart: false,
    files: [
      (
        "a",
        "bridge Mill Lane\ndate 2020-01-01\nelement Beam\nexamined 0..900\ncrack 100..200 100mm",
      ),
      (
        "b",
        "bridge MILL LANE\ndate 2022-01-01\nelement beam\nexamined 0..900\ncrack 100..260 160mm",
      ),
      (
        "mended",
        "bridge Mill Lane\ndate 2023-01-01\nelement Pier\nexamined 0..9\nrepair crack 5 2020-01-01",
      ),
      (
        "2019.txt",
        "bridge B\ndate 2019-06-01\nelement Beam 1\nexamined 0..6000\ncrack 1000..1900 900mm",
      ),
      (
        "2021.txt",
        "bridge B\ndate 2021-06-01\nelement Beam 1\nexamined 0..6000\nrepair crack 1000..1900 2019-05-31",
      ),
      ("other", "bridge High Street\ndate 2021-01-01"),
      ("wrong", "bridge Mill Lane\ndate 2021-01-01\nelement"),
    ],
    scene,
  )
}

fn refusal(exit_code: u8, message: Str) -> CommandResult {
  CommandResult { exit_code, stderr: "defects: {message}\n" }
}

test "files are taken in order of date" with scenarios {
  with_tool(() => {
    result = run_command("--tolerance 50 b a")
    expect result.exit_code == 0 and result == run_command("-t 50 a b")
    expect result.stdout.lines()[0]
      == "MILL LANE: 2 inspections from 2020-01-01 to 2022-01-01, tolerance 50 mm"
  })
}

test "a file that's wrong, or doesn't belong, stops the report" with scenarios {
  with_tool(() => {
    expect run_command("-t 50 a wrong") == refusal(1, "wrong:3: the element needs a name")
    expect run_command("-t 50 a b a") == refusal(1, "a and a have the same date")
    expect run_command("-t 50 a other") == refusal(1, "a and other are for different bridges")
    expect run_command("-t 50 a x") == refusal(2, "x: no such file or folder")
  })
}

test "a repair can't be older than the bridge's previous inspection" with scenarios {
  with_tool(() => {
    too_early = "the repair's date is before the previous inspection"
    expect run_command("-t 50 2019.txt 2021.txt")
      == refusal(1, "2021.txt:5: {too_early}, on 2019-06-01")
    expect run_command("-t 50 mended b a") == refusal(1, "mended:5: {too_early}, on 2022-01-01")
    expect run_command("-t 50 mended a").exit_code == 0
    expect run_command("-t 50 mended").exit_code == 0
  })
}

test "a replacement that's too early, or is an element's second, is refused" with scenarios {
  with_tool(() => {
    head = "bridge B\ndate 2021-06-01\nelement Panel 4\nexamined 0..6000\n"
    write_file(
      "2019.txt",
      "bridge B\ndate 2019-06-01\nelement Panel 4\nexamined 0..6000\ncrack 1000..1900 900mm\n",
    )

    write_file("2021.txt", head + "replaced 2019-05-31\n")
    too_early = "the replacement's date is before the previous inspection, on 2019-06-01"
    expect run_command("--tolerance 50 2019.txt 2021.txt") == refusal(1, "2021.txt:5: {too_early}")

    write_file("2021.txt", head + "replaced 2020-01-10\nreplaced 2020-09-15\n")
    expect run_command("--tolerance 50 2019.txt 2021.txt")
      == refusal(1, "2021.txt:6: this element already has a `replaced` line")

    write_file("2021.txt", head + "replaced 2019-06-01\n")
    expect run_command("--tolerance 50 2019.txt 2021.txt").exit_code == 0
  })
}

test "elements may be spelled differently, left out or added" with scenarios {
  with_tool(() => {
    write_file(
      "2019.txt",
      "bridge B\ndate 2019-06-01\n"
        + "element Beam 1\nexamined 0..6000\ncrack 1000 100mm\n"
        + "element Pier 2\nexamined 0..6000\ncrack 400..900 500mm\n",
    )

    write_file(
      "2021.txt",
      "bridge B\ndate 2021-06-01\n"
        + "element Deck 3\nexamined 0..6000\ncrack 700 90mm\n"
        + "element BEAM   1\nexamined 0..6000\ncrack 1050 140mm\n",
    )

    expected = """
      B: 2 inspections from 2019-06-01 to 2021-06-01, tolerance 50 mm
      3 open defects (1 wholly or partly unseen), 0 merged into others, 0 presumed repaired, 0 ambiguous matches

      GROWING, FASTEST FIRST
                                        latest      overall  measured
        D1  Beam 1  crack at 1050  +20.0 mm/yr  +20.0 mm/yr  2021-06-01

      FIRST SEEN AT THE LAST INSPECTION
        D3  Deck 3  crack at 700  90 mm [stretch not fully examined before]

      UNSEEN AT THE LAST INSPECTION, STILL OPEN
        D2  Pier 2  crack at 400..900  not examined; last recorded 2019-06-01

      HISTORIES
        D1  Beam 1, crack: open
          2019-06-01  1000  100 mm    first seen
          2021-06-01  1050  140 mm    +40 mm since 2019-06-01 (+20.0 mm/yr)
          overall +40 mm since 2019-06-01 (+20.0 mm/yr)

        D2  Pier 2, crack: open, unseen
          2019-06-01  400..900  500 mm    first seen
          2021-06-01                      unseen: its stretch wasn't examined

        D3  Deck 3, crack: open
          2021-06-01  700  90 mm    first seen [stretch not fully examined before]

      """
    expect run_command("-t 50 2021.txt 2019.txt") == CommandResult { stdout: expected }
  })
}

test "one inspection is enough, and the tolerance may be 0" with scenarios {
  with_tool(() => {
    write_file(
      "2019.txt",
      "bridge B\ndate 2019-06-01\nelement Beam 1\nexamined 0..6000\ncrack 1000 100mm\n",
    )

    expected = """
      B: 1 inspection on 2019-06-01, tolerance 0 mm
      1 open defect (0 wholly or partly unseen), 0 merged into others, 0 presumed repaired, 0 ambiguous matches

      HISTORIES
        D1  Beam 1, crack: open
          2019-06-01  1000  100 mm    first seen

      """
    expect run_command("--tolerance 0 2019.txt") == CommandResult { stdout: expected }
  })
}

test "two files with one date are refused, even for different elements" with scenarios {
  with_tool(() => {
    write_file("a.txt", "bridge B\ndate 2019-06-01\nelement Beam 1\nexamined 0..6000\n")
    write_file("b.txt", "bridge B\ndate 2019-06-01\nelement Pier 2\nexamined 0..6000\n")

    expect run_command("--tolerance 50 a.txt b.txt")
      == refusal(1, "a.txt and b.txt have the same date")
  })
}

test "a defect that runs a millimetre past what was examined is refused" with scenarios {
  with_tool(() => {
    write_file(
      "2019.txt",
      "bridge B\ndate 2019-06-01\nelement Beam 1\nexamined 0..1000\ncrack 900..1001 101mm\n",
    )

    expect run_command("--tolerance 50 2019.txt") == refusal(
      1,
      "2019.txt:5: this defect isn't wholly inside the element's `examined` stretches",
    )
  })
}

test "the command line needs a tolerance and a file" with scenarios {
  with_tool(() => {
    for arguments in ["a", "-t 50", "-t -1 a", "-t wide a"] {
      result = run_command(arguments)
      expect result.exit_code == 2 and result.stdout == ""
    }

    expect run_command("--help").stdout.contains("usage")
  })
}

test "a reader that goes away ends the tool with 141" with scenarios {
  with_tool(() => {
    process = start_command("-t 50 a")
    process.close_output()
    expect process.wait_for_exit(1m) == 141
  })
}

const example: [(Str, [u8])] = embed "../example/"
const example_report: [u8] = embed "../test/example.out"

test "the example's whole report" with scenarios {
  scenarios.run(main, autostart: false, files: example, () => {
    result = run_command("--tolerance 50 2025.txt 2021.txt 2023.txt")
    expect result == CommandResult { stdout: example_report.utf8_lossy() }
  })
}
