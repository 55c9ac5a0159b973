// One inspection of a bridge, and the text format that it's read from. README.md has the format.
import time
import unicode
import ./stretches { Millimetres, Stretch }

// A crack's size is its length, and corrosion's is its area.
pub table Kind | unit: Str {
  crack        | "mm"
  corrosion    | "cm2"
}

// One defect, as one inspection recorded it. The label is only ever shown.
pub data Finding {
  kind: Kind,
  stretch: Stretch,
  size: Int,
  label: Text = "",
  part_count: Int = 1,  // how many lines of the file it was joined from
}

// Either one kind of damage was mended in a stretch, or the whole element was replaced.
pub type Work = mending(Kind, Stretch) | replacement

// Work that was done since the previous inspection. The label is only ever shown.
pub data Repair { work: Work, date: time.Date, label: Text = "", line_number: Int }

// Repairs are in order of date and then position, and a replacement is the last of its date.
pub fn Repair.rank(self) -> (time.Date, Int, Int) {
  match @work {
    :mending(_, stretch) => (@date, stretch.from, stretch.to)
    :replacement => (@date, Int.max_value(), Int.max_value())
  }
}

pub data Element {
  name: Text,
  examined: List<Stretch> = [],
  findings: List<Finding> = [],
  repairs: List<Repair> = [],
}

pub data Inspection { bridge: Text, date: time.Date, elements: List<Element> }

pub table Problem  | message: Str {
  no_bridge        | "expected the bridge's name first, as in `bridge Mill Lane`"
  no_date          | "expected the date after the bridge's name, as in `date 2025-06-30`"
  no_element       | "expected an element first, as in `element Beam 1`"
  no_name          | "the element needs a name"
  repeated_element | "this element is already in the file"
  unknown_keyword  | "expected `element`, `examined`, `crack`, `corrosion`, `repair` or `replaced`"
  bad_examined     | "expected one stretch in whole mm, as in `examined 0..12000`"
  bad_position     | "expected a position in whole mm, as in `1200` or `1200..1450`"
  backward         | "the stretch ends before it starts"
  bad_size         | "expected a whole size above 0, such as `260mm` (crack) or `90cm2` (corrosion)"
  too_large        | "a number is above 1,000,000,000"
  not_examined     | "this defect isn't wholly inside the element's `examined` stretches"
  bad_repair_kind  | "expected `crack` or `corrosion`, as in `repair crack 1000..1900 2020-09-15`"
  bad_repair_date  | "expected the repair's date, as in `repair crack 1000..1900 2020-09-15`"
  late_repair      | "the repair's date isn't before this inspection"
  bad_replacement  | "expected the replacement's date, as in `replaced 2020-09-15`"
  late_replacement | "the replacement's date isn't before this inspection"
  replaced_twice   | "this element already has a `replaced` line"
}

pub data Mistake { line_number: Int, problem: Problem }

// Two names of a bridge or an element are the same if only their case and spacing differ.
pub fn name_key(name: Str) -> Text { unicode.name_key(unicode.words(name).join(" ")) }

pub spec fn Inspection.has_distinct_elements(self) -> Bool {
  @elements.all_distinct(element => name_key(element.name))
}

// A line that isn't blank or a comment.
type Line { number: Int, keyword: Str, values: List<Str> }

fn Line.mistake(self, problem: Problem) -> Mistake { Mistake { line_number: @number, problem } }

fn split_lines(text: Str) -> List<Line> {
  var lines = List<Line>()
  for index, line in text.lines() {
    words = line.words().list()
    keyword = words.first() else continue
    if keyword.starts_with("#") { continue }
    lines.push(Line { number: index + 1, keyword, values: copy words[1..] })
  }

  lines
}

fn Line.parse_number(self, digits: Str, if_malformed: Problem) -> Millimetres {
  if digits.is_empty() or not digits.bytes.all(byte => byte.is_digit()) {
    fail @mistake(if_malformed)
  }

  number = digits.parse_digits(10) else fail @mistake(:too_large)
  Millimetres.of(number) else fail @mistake(:too_large)
}

fn Line.parse_stretch(self, word: Str, if_malformed: Problem) -> Stretch {
  (start, end) = word.cut_text("..")
  from = @parse_number(start, if_malformed)
  to = @parse_number(end else start, if_malformed)
  if to < from { fail @mistake(:backward) }
  Stretch { from, to }
}

fn Line.parse_examined(self) -> Stretch {
  [word] = @values else fail @mistake(:bad_examined)
  stretch = @parse_stretch(word, :bad_examined)
  if stretch.from == stretch.to { fail @mistake(:bad_examined) }
  stretch
}

fn Line.parse_finding(self, kind: Kind) -> Finding {
  position = @values.get(0) else fail @mistake(:bad_position)
  stretch = @parse_stretch(position, :bad_position)
  digits = @values.get(1)?.strip_suffix(kind.unit) else fail @mistake(:bad_size)
  size = @parse_number(digits, :bad_size)
  if size == 0 { fail @mistake(:bad_size) }
  Finding { kind, stretch, size, label: @values[2..].join(" ") }
}

fn Line.parse_repair(self, inspected_on: time.Date) -> Repair {
  claim if succeeds { result.date < inspected_on }

  kind_name = @values.get(0) else fail @mistake(:bad_repair_kind)
  kind = Kind.from_name(kind_name) else fail @mistake(:bad_repair_kind)
  position = @values.get(1) else fail @mistake(:bad_position)
  stretch = @parse_stretch(position, :bad_position)
  day = @values.get(2) else fail @mistake(:bad_repair_date)
  date = time.Date.parse(day) else fail @mistake(:bad_repair_date)
  if date >= inspected_on { fail @mistake(:late_repair) }
  Repair {
    work: :mending(kind, stretch),
    date,
    label: @values[3..].join(" "),
    line_number: @number,
  }
}

fn Line.parse_replacement(self, inspected_on: time.Date) -> Repair {
  claim if succeeds { result.date < inspected_on }

  day = @values.get(0) else fail @mistake(:bad_replacement)
  date = time.Date.parse(day) else fail @mistake(:bad_replacement)
  if date >= inspected_on { fail @mistake(:late_replacement) }
  Repair { work: :replacement, date, label: @values[1..].join(" "), line_number: @number }
}

// Reads the lines below an `element` line, which may be in any order.
fn parse_element(take name: Text, lines: [Line], date: time.Date) -> Element {
  claim if succeeds { result.name == old name }

  examined = lines.filter(line => line.keyword == "examined").map(line => line.parse_examined())
  var findings = List<Finding>(), repairs = List<Repair>()
  for line in lines {
    if line.keyword == "examined" { continue }
    if line.keyword == "repair" {
      repairs.push(line.parse_repair(date))
      continue
    }

    if line.keyword == "replaced" {
      if repairs.any(repair => repair.work is :replacement) { fail line.mistake(:replaced_twice) }
      repairs.push(line.parse_replacement(date))
      continue
    }

    kind = Kind.from_name(line.keyword) else fail line.mistake(:unknown_keyword)
    finding = line.parse_finding(kind)
    if not finding.stretch.is_wholly_in(examined) { fail line.mistake(:not_examined) }
    findings.push(finding)
  }

  Element { name, examined, findings, repairs }
}

fn parse_elements(lines: [Line], date: time.Date) -> List<Element> {
  claim if succeeds { result.all_distinct(element => name_key(element.name)) }

  var elements = List<Element>(), keys = Set<Text>(), rest = lines
  while rest.first() is some(heading) {
    invariant every element in elements { keys.has(name_key(element.name)) }

    if heading.keyword != "element" { fail heading.mistake(:no_element) }
    name = heading.values.join(" ")
    if name.is_empty() { fail heading.mistake(:no_name) }
    if not keys.add(name_key(name)) { fail heading.mistake(:repeated_element) }

    body = rest[1..]
    end = body.find_where(line => line.keyword == "element") else body.size
    elements.push(parse_element(name, body[..end], date))
    rest = body[end..]
  }

  elements
}

pub fn parse(text: Str) -> Inspection {
  claim if succeeds { result.has_distinct_elements() }

  lines = split_lines(text)
  first = lines.get(0) else fail Mistake { line_number: 1, problem: :no_bridge }
  if first.keyword != "bridge" or first.values.is_empty() { fail first.mistake(:no_bridge) }

  second = lines.get(1) else fail first.mistake(:no_date)
  if second.keyword != "date" { fail second.mistake(:no_date) }
  date = time.Date.parse(second.values.join(" ")) else fail second.mistake(:no_date)

  Inspection { bridge: first.values.join(" "), date, elements: parse_elements(lines[2..], date) }
}
