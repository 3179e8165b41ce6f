import ./sheet { Mistake }

test "a station has one worker, unless its row gives more" {
  expect read_stations("Workers,station,machines\n99,1,\n,2,\n 2 ,3,\n").map(each => each.workers)
    == [99, 1, 2]
  expect read_stations("station,machines\n1,\n")[0].workers == 1
}

test "a bad number of workers is refused, and so is a second column of them" {
  cell = each("0", "100", "-1", "+2", "1.5", "2.0", "1 2", "two", "99999999999999999999")
  expect ("{read_stations("station,machines,workers\n1,,1\n2,,{cell}\n")}" catch e { e.message })
    == "line 3: the workers have to be a whole number from 1 to 99, not \"{cell}\""
  expect read_stations("station,machines,workers,Workers\n1,,1,2\n") fails Mistake {
    message: "there's more than one \"workers\" column",
  }
}
