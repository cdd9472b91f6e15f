import ./samples { ana, arrival, beto, carla, minute, village_record }

test "a late entry goes after the others of its minute, and before later ones" {
  var record = village_record()
  for entry in [arrival("10:00", ana), arrival("11:00", beto), arrival("10:00", carla)] {
    record.add_entry(entry)
  }

  expect record.log == [arrival("10:00", ana), arrival("10:00", carla), arrival("11:00", beto)]
}

test "a corrected entry moves only if its time changes" {
  var record = Record { ..village_record(), log: [arrival("10:00", ana), arrival("10:00", beto)] }
  record.correct_entry(0, arrival("10:00", carla))
  expect record.log == [arrival("10:00", carla), arrival("10:00", beto)]
  record.correct_entry(0, arrival("10:01", carla))
  expect record.log == [arrival("10:00", beto), arrival("10:01", carla)]
}
