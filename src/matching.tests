// What the tests of matching's steps share. The tolerance is 50 mm unless it's given.
import ./helpers { span }

// A crack that runs along the element.
fn along(from: Millimetres, to: Millimetres) -> Outline {
  Outline { stretch: span(from, to), size: to - from }
}

// A crack that runs straight across it.
fn across(at: Millimetres, size: Int = 300) -> Outline { Outline { stretch: span(at, at), size } }

fn open(defect: Outline) -> Known { Known { stretch: defect.stretch, size: defect.size } }

// Matches defects that are all open.
fn match_open(
  defects: [Outline],
  findings: [Outline],
  examined: [Stretch],
  tolerance: Millimetres = 50,
) -> Matches {
  match_up(defects.map(open), findings, examined, tolerance)
}

fn fates(defects: [Outline], findings: [Outline], tolerance: Millimetres = 50) -> List<Fate> {
  match_open(defects, findings, [span(0, 10_000)], tolerance).fates
}

// Returns every plausible match of a defect and a finding, or nothing if there's no tie.
fn plausible(matches: Matches) -> List<(Int, Int)> {
  var pairs: List<(Int, Int)> = matches.ties.map(link => (link.defect, link.finding))
  for defect, fate in matches.fates {
    if fate is :matched(finding) | :absorbed(finding) { pairs.push((defect, finding)) }
  }

  if matches.ties.is_empty() { [] } else { pairs.sorted() }
}

fn tied(defects: [Outline], findings: [Outline]) -> List<(Int, Int)> {
  plausible(match_open(defects, findings, [span(0, 10_000)]))
}
