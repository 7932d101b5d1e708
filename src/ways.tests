test "the passes that ask for 16 mm cover each way that has them, from the easiest" {
  expect search.with_room.map(pass => sought_by(pass)) == Way.all.filter(way => way.has_room)
}
