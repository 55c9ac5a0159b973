import ./helpers { new_year, span }

const sample = """
  # Taken from the north bank.
  bridge Mill  Lane
  date 2021-05-12

  element Beam 1
    crack 1200..1450 260mm #3 near the bearing
    examined 0..1300
    examined 1300..6000
    corrosion 5000 90cm2
  element Pier 2
    repair crack 1000..1900 2021-01-01 resin  injection
    replaced 2020-01-01 new  precast pier
  """

test "reads every part of the format" {
  inspection = parse(sample)
  expect inspection.bridge == "Mill Lane" and "{inspection.date}" == "2021-05-12"
  expect inspection.elements == [
    Element {
      name: "Beam 1",
      examined: [span(0, 1300), span(1300, 6000)],
      findings: [
        Finding {
          kind: :crack,
          stretch: span(1200, 1450),
          size: 260,
          label: "#3 near the bearing",
        },
        Finding { kind: :corrosion, stretch: span(5000, 5000), size: 90 },
      ],
    },
    Element {
      name: "Pier 2",
      repairs: [
        Repair {
          work: :mending(:crack, span(1000, 1900)),
          date: new_year(2021),
          label: "resin injection",
          line_number: 11,
        },
        Repair {
          work: :replacement,
          date: new_year(2020),
          label: "new precast pier",
          line_number: 12,
        },
      ],
    },
  ]
}

test "reads a file that was saved on Windows" {
  expect parse("\u{feff}" + sample.replace("\n", "\r\n")) == parse(sample)
}

test "a file begins with its bridge, its date and an element" {
  expect parse(each("", "date 2021-05-12", "bridge")) fails Mistake {
    line_number: 1,
    problem: :no_bridge,
  }

  expect parse("bridge B") fails Mistake { line_number: 1, problem: :no_date }
  expect parse("bridge B\ndate 2021-02-30") fails Mistake { line_number: 2, problem: :no_date }
  expect parse("bridge B\ndate 2021-02-03\n\nexamined 0..9") fails Mistake {
    line_number: 4,
    problem: :no_element,
  }
}

fn problem_with(line: Str) -> Problem? {
  _ = parse("bridge B\ndate 2021-05-12\nelement Beam 1\nexamined 0..1000\n{line}") catch mistake {
    expect mistake.line_number == 5
    return mistake.problem
  }

  none
}

test "a wrong line is refused, with its number" {
  expect problem_with("element") == :no_name
  expect problem_with("element  BEAM   1") == :repeated_element
  expect problem_with("spall 10 5mm") == :unknown_keyword
  expect problem_with(each("examined", "examined 5", "examined 0..5 7..9")) == :bad_examined
  expect problem_with(each("crack", "crack -5 5mm", "crack 1.5 5mm", "crack 1.. 5mm"))
    == :bad_position
  expect problem_with("crack 20..10 5mm") == :backward
  expect problem_with(each("crack 10", "crack 10 5", "crack 10 0mm", "corrosion 10 5mm"))
    == :bad_size
  expect problem_with(each("examined 0..1000000001", "crack 1 99999999999999999999mm"))
    == :too_large
  expect problem_with("crack 900..1001 5mm") == :not_examined
  expect problem_with("crack 0..1000 1000000000mm") is none
}

test "a repair needs a kind, a position and a date before the inspection" {
  expect problem_with(each("repair", "repair spall 10 2020-01-01", "repair 10 2020-01-01"))
    == :bad_repair_kind
  expect problem_with(each("repair crack", "repair crack 2020-01-01")) == :bad_position
  expect problem_with("repair crack 20..10 2020-01-01") == :backward
  expect problem_with("repair crack 1000000001 2020-01-01") == :too_large
  expect problem_with(each("repair crack 10", "repair crack 10 5mm", "repair crack 10 2021-02-30"))
    == :bad_repair_date
  expect problem_with(each("repair crack 10 2021-05-12", "repair crack 10 9999-12-31"))
    == :late_repair
  expect problem_with("repair corrosion 5000 2021-05-11") is none
}

test "a replacement needs a date before the inspection" {
  expect problem_with(each("replaced", "replaced panel 2020-01-01", "replaced 2021-02-30"))
    == :bad_replacement
  expect problem_with(each("replaced 2021-05-12", "replaced 9999-12-31")) == :late_replacement
  expect problem_with("replaced 2021-05-11") is none
}

test "each element in a file may be replaced once" {
  first = "bridge B\ndate 2021-05-12\nelement A\nreplaced 2020-01-01\nrepair crack 5 2020-01-01\n"
  expect parse(first + "replaced 2020-01-01") fails Mistake {
    line_number: 6,
    problem: :replaced_twice,
  }

  expect parse(first + "element B\nreplaced 2020-01-01").elements.size == 2
}

test "a damaged file is read or refused, and never crashes" (position: u16, new_byte: u8?) {
  var input = copy sample.bytes
  index = Int(position) % input.size
  if new_byte is some(byte) { input[index] = byte } else { input.truncate(index) }
  _ = parse(input.utf8_lossy()) catch mistake { expect mistake.line_number >= 1 }
}
