// Groups of houses that are raised and released together.
import ./scenario { AgreedMinutes, HouseCount, HouseType, UnitWatts }

pub type HouseNumber = Int where 0 <= it < scenario.max_houses_of_a_type

// A run of houses of one type, so they've all agreed to the same minutes. `kind` is the type's
// place in the scenario, and `first` counts from 0 within the type.
pub data Group {
  kind: Size,
  first: HouseNumber,
  size: HouseCount,
  unit_watts: UnitWatts,
  agreed_minutes: AgreedMinutes,
}

// A type's houses from `first` up to `end`.
pub fn Group.new(kinds: [HouseType], kind: Size, first: Size, end: Size) -> Group {
  require kind < kinds.size, first < end <= kinds[kind].count

  HouseType { unit_watts, agreed_minutes, .. } = kinds[kind]
  Group { kind, first, size: end - first, unit_watts, agreed_minutes }
}

// The number of the house after its last.
pub fn Group.end(self) -> Int { @first + @size }

// The group's load when every unit is running.
pub fn Group.full_watts(self) -> Int { @size * @unit_watts }

pub spec fn Group.has(self, kind: Int, number: Int) -> Bool {
  @kind == kind and @first <= number < @first + @size
}

// The group's houses all exist, and it has their type's watts and agreement.
pub fn Group.belongs_to(self, kinds: [HouseType]) -> Bool {
  @kind < kinds.size
    and @first + @size <= kinds[@kind].count
    and @unit_watts == kinds[@kind].unit_watts
    and @agreed_minutes == kinds[@kind].agreed_minutes
}

// Each house is in exactly one of the groups, under its own type's agreement.
pub spec fn is_division(groups: [Group], kinds: [HouseType]) -> Bool {
  (every group in groups { group.belongs_to(kinds) }) and every kind in 0..kinds.size {
    every number in 0..kinds[kind].count { groups.count(group => group.has(kind, number)) == 1 }
  }
}

// Divides each type of house into groups of `size`. A type's last group has what's left over.
pub fn divide(kinds: [HouseType], size: HouseCount) -> List<Group> {
  claim is_division(result, kinds)
  claim every group in result { group.size <= size }

  var groups = List<Group>()
  for kind, house_type in kinds {
    // Each group so far has real houses, and not too many.
    invariant every group in groups { group.belongs_to(kinds) and group.size <= size }

    var first: Size = 0
    while first < house_type.count {
      invariant every other in 0..kinds.size {
        every number in 0..kinds[other].count {
          is_done = other < kind or (other == kind and number < first)
          groups.count(group => group.has(other, number)) == if is_done { 1 } else { 0 }
        }
      }

      groups.push(Group(kinds, kind, first, min(first + size, house_type.count)))
      first += size
    }
  }

  groups
}
