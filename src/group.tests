import ./samples

type Few = Int where 1 <= it <= 20

test "every house is in exactly one group" (counts: List<Few>, size: Few) {
  kinds = counts.map(count => HouseType { ..samples.ranch(), count })
  var houses = List<(Int, Int)>(), grouped = List<(Int, Int)>()
  for kind, count in counts {
    for number in 0..count { houses.push((kind, number)) }
  }

  for group in divide(kinds, size) {
    expect group.size == size or group.first + group.size == counts[group.kind]
    for number in group.first..group.first + group.size { grouped.push((group.kind, number)) }
  }

  expect grouped == houses
}
