// Groups of houses that are raised and released together.
import ./scenario { AgreedMinutes, HouseCount, HouseType, UnitWatts }

pub type HouseNumber = Int where 0 <= it < scenario.max_houses_of_a_type

// A run of houses of one type, so they've all agreed to the same minutes. `kind` is the type's
// place in the scenario, and `first` counts from 0 within the type.
pub data Group {
  kind: Size,
  first: HouseNumber,
  size: HouseCount,
  unit_watts: UnitWatts,
  agreed_minutes: AgreedMinutes,
}

// The number of the house after its last.
pub fn Group.end(self) -> Int { @first + @size }

// The group's load when every unit is running.
pub fn Group.full_watts(self) -> Int { @size * @unit_watts }

// Divides each type of house into groups of `size`. A type's last group has what's left over.
pub fn divide(kinds: [HouseType], size: HouseCount) -> List<Group> {
  claim every group in result {
    group.kind < kinds.size and group.agreed_minutes == kinds[group.kind].agreed_minutes
  }

  var groups = List<Group>()
  for kind, house_type in kinds {
    for first in 0..house_type.count by size {
      groups.push(Group {
        kind,
        first,
        size: min(size, house_type.count - first),
        unit_watts: house_type.unit_watts,
        agreed_minutes: house_type.agreed_minutes,
      })
    }
  }

  groups
}
