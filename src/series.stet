// The inspections of one bridge, in order of date.
import time
import ./inspections { Inspection, Repair }

pub data InspectionFile { name: Text, inspection: Inspection }

pub type Conflict =
  | same_date(Text, Text)
  | different_bridges(Text, Text)
  | early_repair(file: Text, repair: Repair, previous: time.Date)

pub fn Conflict.message(self) -> Text {
  match self {
    :same_date(first, second) => "{first} and {second} have the same date"
    :different_bridges(first, second) => "{first} and {second} are for different bridges"
    :early_repair(file, repair, previous) => {
      work = if repair.work is :replacement { "replacement" } else { "repair" }
      problem = "the {work}'s date is before the previous inspection, on {previous}"
      "{file}:{repair.line_number}: {problem}"
    }
  }
}

// Returns the first repair or replacement that's dated before `previous`.
fn first_early_repair(inspection: Inspection, previous: time.Date) -> Repair? {
  for element in inspection.elements {
    for repair in element.repairs {
      if repair.date < previous { return repair }
    }
  }

  none
}

pub fn in_order(take files: List<InspectionFile>) -> List<Inspection> {
  // Only one list meets these, so the order in which the files are named doesn't matter.
  claim if succeeds {
    is_permutation(result, (old files).map(file => file.inspection))
  }

  claim if succeeds {
    every index in 1..result.size { result[index - 1].date < result[index].date }
  }

  claim if succeeds {
    every inspection in result {
      any file in old files { file.inspection == inspection }
    }
  }

  files.sort_by(file => file.inspection.date)
  for index in 1..files.size {
    earlier = files[index - 1]
    later = files[index]
    if inspections.name_key(earlier.inspection.bridge)
        != inspections.name_key(later.inspection.bridge) {
      fail Conflict.different_bridges(earlier.name, later.name)
    }

    if earlier.inspection.date == later.inspection.date {
      fail Conflict.same_date(earlier.name, later.name)
    }

    if first_early_repair(later.inspection, earlier.inspection.date) is some(repair) {
      fail Conflict.early_repair(later.name, repair, earlier.inspection.date)
    }
  }

  files.map(file => file.inspection)
}
