// The inspections of one bridge, in order of date.
import ./inspections { Inspection }

pub data InspectionFile { name: Text, inspection: Inspection }

pub type Conflict = same_date(Text, Text) | different_bridges(Text, Text)

pub fn Conflict.message(self) -> Text {
  match self {
    :same_date(first, second) => "{first} and {second} have the same date"
    :different_bridges(first, second) => "{first} and {second} are for different bridges"
  }
}

pub fn in_order(take files: List<InspectionFile>) -> List<Inspection> {
  // Only one list meets these, so the order in which the files are named doesn't matter.
  claim if succeeds {
    is_permutation(result, (old files).map(file => file.inspection))
  }

  claim if succeeds {
    every index in 1..result.size { result[index - 1].date < result[index].date }
  }

  claim if succeeds {
    every inspection in result {
      any file in old files { file.inspection == inspection }
    }
  }

  files.sort_by(file => file.inspection.date)
  for index in 1..files.size {
    earlier = files[index - 1]
    later = files[index]
    if inspections.name_key(earlier.inspection.bridge)
        != inspections.name_key(later.inspection.bridge) {
      fail Conflict.different_bridges(earlier.name, later.name)
    }

    if earlier.inspection.date == later.inspection.date {
      fail Conflict.same_date(earlier.name, later.name)
    }
  }

  files.map(file => file.inspection)
}
