fn starting(first: Int, last: Int, size: Int) -> Train {
  Train.of(size, Window { first, last }) else panic("it has somewhere to start")
}

test "a block pushes the next one down, as far as that one's window allows" {
  expect starting(2, 9, 3).then(starting(0, 5, 2))
    == Train { size: 5, earliest_end: 7, latest_start: 2 }
  expect starting(2, 9, 3).then(starting(0, 4, 2)) is none
}

test "loose blocks go wherever there's room, in either order" {
  walls = [starting(2, 2, 1), starting(6, 6, 1)]
  expect Train {}.leaves_room_for(walls, [starting(0, 4, 3), starting(0, 4, 2)])
  expect not Train {}.leaves_room_for(walls, [starting(0, 4, 3), starting(0, 4, 3)])
}

test "a row that's too full fits without a block that's in the crowd" {
  row = Row([starting(0, 1, 1), starting(0, 1, 1), starting(0, 1, 1), starting(0, 9, 1)])
  expect row.whole() is none
  expect row.around(1) is some((above, below)) and above.then(below) is not none
  expect row.around(3) is none
}
