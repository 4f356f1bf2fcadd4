import ./samples { terrain }

fn reach_of(sections: [Section]) -> Reach {
  var reach = Reach()
  for section in sections { expect reach.add(section) }
  reach
}

fn chain() -> Reach {
  reach_of([
    Section { source: :own(terrain("0:9 10:2 20:9", 0, 20)), offset: 1 },
    Section { source: :copied(10, none), offset: 0.5 },
    Section { source: :copied(none, none), factor: 2, offset: 0.25 },
  ])
}

test "offsets add up along a chain of copies, and banks are handed down" {
  expect chain().shapes == [
    terrain("0:10 10:3 20:10", 0, 20),
    terrain("0:10.5 10:3.5 20:10.5", 10, 20),
    terrain("0:10.75 20:3.75 40:10.75", 20, 40),
  ]
}

test "the first section has nothing to copy" {
  var reach = Reach()
  expect not reach.add(Section { source: :copied(none, none) })
}

test "only the first copy after a resurveyed section is expanded" {
  new_ground = terrain("0:12 5:1 20:12", 0, 20)
  revised = chain().revised([:resurveyed(new_ground), :kept, :kept])
  expect revised.sections == [
    Section { source: :own(new_ground) },
    Section { source: :own(terrain("0:10 10:3 20:10", 10, 20)), offset: 0.5 },
    chain().sections[2],
  ]
  expect reach_of(revised.sections).shapes[1..] == chain().shapes[1..]
}
