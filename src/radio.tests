import ./maps { at }

const packet = Packet { target: at(10, 0), hops_left: 5 }

test "a neighbor is forgotten after three missed beacons, and learned again from one" {
  var radio = Radio.new(at(0, 0))
  radio.hear(0, [at(1, 0)])
  radio.hear(1, [])
  radio.hear(2, [])
  expect radio.neighbors() == [at(1, 0)]
  radio.hear(3, [])
  expect radio.neighbors().is_empty()
  radio.hear(4, [at(1, 0)])
  expect radio.neighbors() == [at(1, 0)]
}

test "a silent neighbor is forgotten, and costs the packet no hop" {
  var radio = Radio.new(at(0, 0))
  radio.hear(0, [at(1, 0), at(2, 0), at(3, 0)])
  expect radio.handle(packet, to => to == at(1, 0)) == Handling {
    decision: :forward(at(1, 0), Packet { ..packet, hops_left: 4 }),
    silent: [at(3, 0), at(2, 0)],
  }

  expect radio.neighbors() == [at(1, 0)]
}

test "a radio whose neighbors are all silent drops the packet" {
  var radio = Radio.new(at(0, 0))
  radio.hear(0, [at(1, 0), at(-1, 0)])
  expect radio.handle(packet, _ => false)
    == Handling { decision: :drop(:no_neighbors), silent: [at(1, 0), at(-1, 0)] }
}
