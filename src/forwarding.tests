import ./maps { at }

const packet = Packet { target: at(10, 0), hops_left: 5 }

test "a packet goes to the neighbor nearest its target, and spends a hop" {
  expect decide(at(0, 0), [at(1, 0), at(3, 1), at(-1, 0)], packet)
    == :forward(at(3, 1), Packet { ..packet, hops_left: 4 })
}

test "a tie goes the same way whatever the order" {
  expect decide(at(0, 0), [at(3, 1), at(3, -1)], packet) is :forward(Point { x: 3, y: -1 }, _)
  expect decide(at(0, 0), [at(3, -1), at(3, 1)], packet) is :forward(Point { x: 3, y: -1 }, _)
}

test "a packet may use its last hop to arrive" {
  spent = Packet { ..packet, hops_left: 0 }
  expect decide(at(10, 0), [], spent) == :deliver
  expect decide(at(9, 0), [at(10, 0)], spent) == :drop(:out_of_hops)
}

test "a radio that knows nobody drops the packet" {
  expect decide(at(0, 0), [], packet) == :drop(:no_neighbors)
}
