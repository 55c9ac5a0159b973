// These tests run the real main on a simulated machine.
import server/scenarios { CommandResult, run_command, start_command, write_file }

fn with_tool(scene: fn()) {
  scenarios.run(
    main,
    autostart: false,
    files: [
      (
        "a",
        "bridge Mill Lane\ndate 2020-01-01\nelement Beam\nexamined 0..900\ncrack 100..200 100mm",
      ),
      (
        "b",
        "bridge MILL LANE\ndate 2022-01-01\nelement beam\nexamined 0..900\ncrack 100..260 160mm",
      ),
      (
        "mended",
        "bridge Mill Lane\ndate 2023-01-01\nelement Pier\nexamined 0..9\nrepair crack 5 2020-01-01",
      ),
      (
        "2019.txt",
        "bridge B\ndate 2019-06-01\nelement Beam 1\nexamined 0..6000\ncrack 1000..1900 900mm",
      ),
      (
        "2021.txt",
        "bridge B\ndate 2021-06-01\nelement Beam 1\nexamined 0..6000\nrepair crack 1000..1900 2019-05-31",
      ),
      ("other", "bridge High Street\ndate 2021-01-01"),
      ("wrong", "bridge Mill Lane\ndate 2021-01-01\nelement"),
    ],
    scene,
  )
}

fn refusal(exit_code: u8, message: Str) -> CommandResult {
  CommandResult { exit_code, stderr: "defects: {message}\n" }
}

test "files are taken in order of date" with scenarios {
  with_tool(() => {
    result = run_command("--tolerance 50 b a")
    expect result.exit_code == 0 and result == run_command("-t 50 a b")
    expect result.stdout.lines()[0]
      == "MILL LANE: 2 inspections from 2020-01-01 to 2022-01-01, tolerance 50 mm"
  })
}

test "a file that's wrong, or doesn't belong, stops the report" with scenarios {
  with_tool(() => {
    expect run_command("-t 50 a wrong") == refusal(1, "wrong:3: the element needs a name")
    expect run_command("-t 50 a b a") == refusal(1, "a and a have the same date")
    expect run_command("-t 50 a other") == refusal(1, "a and other are for different bridges")
    expect run_command("-t 50 a x") == refusal(2, "x: no such file or folder")
  })
}

test "a repair can't be older than the bridge's previous inspection" with scenarios {
  with_tool(() => {
    too_early = "the repair's date is before the previous inspection"
    expect run_command("-t 50 2019.txt 2021.txt")
      == refusal(1, "2021.txt:5: {too_early}, on 2019-06-01")
    expect run_command("-t 50 mended b a") == refusal(1, "mended:5: {too_early}, on 2022-01-01")
    expect run_command("-t 50 mended a").exit_code == 0
    expect run_command("-t 50 mended").exit_code == 0
  })
}

test "a replacement that's too early, or is an element's second, is refused" with scenarios {
  with_tool(() => {
    head = "bridge B\ndate 2021-06-01\nelement Panel 4\nexamined 0..6000\n"
    write_file(
      "2019.txt",
      "bridge B\ndate 2019-06-01\nelement Panel 4\nexamined 0..6000\ncrack 1000..1900 900mm\n",
    )

    write_file("2021.txt", head + "replaced 2019-05-31\n")
    too_early = "the replacement's date is before the previous inspection, on 2019-06-01"
    expect run_command("--tolerance 50 2019.txt 2021.txt") == refusal(1, "2021.txt:5: {too_early}")

    write_file("2021.txt", head + "replaced 2020-01-10\nreplaced 2020-09-15\n")
    expect run_command("--tolerance 50 2019.txt 2021.txt")
      == refusal(1, "2021.txt:6: this element already has a `replaced` line")

    write_file("2021.txt", head + "replaced 2019-06-01\n")
    expect run_command("--tolerance 50 2019.txt 2021.txt").exit_code == 0
  })
}

test "the command line needs a tolerance and a file" with scenarios {
  with_tool(() => {
    for arguments in ["a", "-t 50", "-t -1 a", "-t wide a"] {
      result = run_command(arguments)
      expect result.exit_code == 2 and result.stdout == ""
    }

    expect run_command("--help").stdout.contains("usage")
  })
}

test "a reader that goes away ends the tool with 141" with scenarios {
  with_tool(() => {
    process = start_command("-t 50 a")
    process.close_output()
    expect process.wait_for_exit(1m) == 141
  })
}

const example: [(Str, [u8])] = embed "../example/"
const example_report: [u8] = embed "../test/example.out"

test "the example's whole report" with scenarios {
  scenarios.run(main, autostart: false, files: example, () => {
    result = run_command("--tolerance 50 2025.txt 2021.txt 2023.txt")
    expect result == CommandResult { stdout: example_report.utf8_lossy() }
  })
}
