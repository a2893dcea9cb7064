// A run's time has to keep in step with its script's length, whatever the script has a lot of.
import math { tau }
import random
import tasks
import ./geometry { Point }
import ./maps { at, squared_distance }
import ./report
import ./script
import ./simulation

// Returns the report's last line. A test counts time in steps, so a slow machine can't fail this.
fn totals_in_time(lines: [Text]) -> Text {
  printed = tasks.isolated(limits: tasks.Limits { cpu: :total(5s) }, () => {
    scenario = script.parse(lines.join("\n"))
    report.text(scenario, simulation.run(scenario))
  })

  printed.lines().last() else panic("a report ends with its totals")
}

type Order = rising | falling | shuffled

fn arranged(take lines: List<Text>, order: Order) -> List<Text> {
  var rng = random.new(1)
  match order {
    :rising => {}
    :falling => lines.reverse()
    :shuffled => rng.shuffle(edit lines)
  }

  lines
}

test "many faults of any kind on one radio, in any order, don't slow each packet" {
  fault = each("crash A", "crash B", "lose B", "lose B to A")
  var rng = random.new(2), lines: List<Text> = ["range 1", "radio A 0 0", "radio B 1 0"]
  for i in 0..10_000 {
    lines.push("send A to B at {30 * i}")

    // These may overlap, and all end before the next packet.
    for _ in 0..4 {
      from = 30 * i + rng.between(2, 25)
      lines.push("{fault} from {from} until {from + rng.between(1, 4)}")
    }
  }

  expect totals_in_time(arranged(lines, each(Order.all)))
    == "10000 packets: 10000 delivered, 0 failed"
}

type Layout = row | field | two_fields | scattered

// None of these is at (0, 0), or east of it.
fn laid_out(layout: Layout, count: Size) -> List<Point> {
  var rng = random.new(3)
  List.filled_by(count, i => match layout {
    :row => at(-1 - i, 0)
    :field => at(-1 - i / 100, i % 100)
    :two_fields => at(-1 - i / 100, i % 100 + if i % 2 == 0 { 500 } else { -5000 })
    :scattered => at(-1 - i, rng.between(-count, count))
  })
}

test "a walk's decisions are quick among many neighbors, wherever they stand" {
  var lines: List<Text> = ["range 1000000", "hops 10", "radio S 0 0", "send S to 1 0 at 1"]
  for i, radio in laid_out(each(Layout.all), 20_000) {
    lines.push("radio r{i} {radio.x} {radio.y}")
    if i < 20 { lines.push("crash r{i} from 1") }
  }

  expect totals_in_time(arranged(lines, each(Order.all))) == "1 packet: 0 delivered, 1 failed"
}

// Half of a ring, west of its center at (0, 0).
fn arc(radius: Int, count: Size) -> List<Point> {
  List.filled_by(count, i => {
    angle = tau / 4.0 + tau / 2.0 * F64(i + 1) / F64(count + 1)
    (x, y) = (F64(radius) * angle.cos(), F64(radius) * angle.sin())
    at(x.to_int_clamped(-radius, 0), y.to_int_clamped(-radius, radius))
  })
}

test "tries that get no answer are quick, wherever they are and whatever the packet is doing" {
  set_time_limit(120s)
  crowds = Layout.all.map(layout => laid_out(layout, 20_000))
    + [arc(900_000, 2000), arc(400_000, 1000) + arc(900_000, 1000) + laid_out(:field, 5000)]

  // The packet moves closer, gets stuck at S, or comes to S on a walk. Only S is in A's range.
  send = each("S to -2000000 0", "S to 2000000 0", "A to 2000000 0", "A near 2000000 0")
  var lines: List<Text> = ["range 1000000", "radio S 0 0", "radio A 1000000 0", "send {send} at 1"]
  if send.starts_with("S") { lines.push("crash A from 1") }
  for i, radio in crowds[each(0..crowds.size)] {
    lines.push("radio r{i} {radio.x} {radio.y}")
    lines.push("crash r{i} from 1")
  }

  delivered = if send.contains("near") { "1 delivered, 0 failed" } else { "0 delivered, 1 failed" }
  expect totals_in_time(arranged(lines, :shuffled)) == "1 packet: {delivered}"
}

test "many walks are quick through radios that have many neighbors" {
  var lines: List<Text> = ["range 1000000", "hops 100", "beacons every 1000", "radio S 0 0"]
  for i, radio in laid_out(each(Layout.all), 5000) { lines.push("radio r{i} {radio.x} {radio.y}") }
  lines.grow_by(2000, "send S to 1 0 at 1")
  expect totals_in_time(lines) == "2000 packets: 0 delivered, 2000 failed"
}

test "failures between crashes are explained quickly, on sparse and dense maps" {
  set_time_limit(120s)
  (range, restarts) = (each(1, 10, 1_000_000), each(false, true))
  var lines: List<Text> = ["range {range}", "hops 0", "radio A 0 0", "radio B 0 99"]
  for i, radio in laid_out(each(Layout.all), 10_000) {
    lines.push("radio r{i} {radio.x} {radio.y}")
    lines.push("crash r{i} from {i}{if restarts { " until {i + 100}" } else { "" }}")
    lines.push("send A to B at {i}")
  }

  expect totals_in_time(arranged(lines, :shuffled)) == "10000 packets: 0 delivered, 10000 failed"
}

type Standoff = side_by_side | slanted | surrounded

// Two crowds that a range of a million just fails to join, where they face each other.
fn facing(standoff: Standoff, count: Size) -> List<Point> {
  block = laid_out(:field, count)
  match standoff {
    :side_by_side => block + block.map(radio => at(radio.x - 1_000_100, radio.y))
    :slanted => {
      bank = List.filled_by(count, i => at(-20 * i, 20 * i))
      bank + bank.map(radio => at(radio.x + 707_107, radio.y + 707_107))
    }
    :surrounded => block + arc(1_000_300, count)
  }
}

test "failures are explained quickly beside crowds that are just out of range, and reboot" {
  set_time_limit(120s)
  var lines: List<Text> = ["range 1000000", "radio A 9000000 0", "radio B -9000000 0"]
  standoff = each(Standoff.all)
  for i, radio in facing(standoff, 10_000) {
    now = i * 7919 % 20_000
    lines.push("radio r{i} {radio.x} {radio.y}")
    lines.push("crash r{i} from {now} until {now + 5}")
  }

  // This one would join the crowds, but it's down for all but the last packet.
  bridge = if standoff is :slanted { "400000 400000" } else { "-500000 0" }
  lines.append(["radio bridge {bridge}", "crash bridge from 0 until 19900"])
  for now in 0..20_000 by 100 { lines.push("send A to B at {now}") }
  expect totals_in_time(arranged(lines, :shuffled)) == "200 packets: 0 delivered, 200 failed"
}

test "restarts among many neighbors cost nothing for packets that go no farther" {
  (hop_limit, send, totals) =
    each((1, "A to S", "10000 delivered, 0 failed"), (0, "S to A", "0 delivered, 10000 failed"))

  // Only S is in A's range.
  var lines: List<Text> = ["range 1000", "hops {hop_limit}", "radio S 0 0", "radio A 1000 0"]
  for i, radio in laid_out(:field, 10_000) {
    lines.push("radio r{i} {radio.x} {radio.y}")
    lines.push("crash r{i} from {i} until {i + 1}")
    lines.push("crash S from {4 * i + 1} until {4 * i + 2}")
    lines.push("send {send} at {4 * i + 2}")
  }

  expect totals_in_time(lines) == "10000 packets: {totals}"
}

test "packets for many places are explained quickly, as radios crash on sparse and dense maps" {
  set_time_limit(120s)
  var rng = random.new(4)
  var lines: List<Text> = ["range {each(1, 300)}", "hops 0", "radio A 1000 0"]
  radios = laid_out(each(Layout.all), 10_000)
  for i, radio in radios {
    lines.push("radio r{i} {radio.x} {radio.y}")
    lines.push("crash r{i} from {i / 2}")
  }

  // The circles hold many radios, and none that A can reach.
  for now in 0..5000 {
    place = at(-1000 - rng.below(10_000), radios[rng.below(radios.size)].y)
    distance = (squared_distance(place, at(1000, 0)) - 1).isqrt() - rng.below(1500)
    lines.push("send A to {place.x} {place.y} within {distance} at {now}")
    lines.push("send A near {place.x} {place.y} at {now}")
  }

  expect totals_in_time(lines) == "10000 packets: 0 delivered, 10000 failed"
}

test "a wait is quick however many faults it outlasts, and however many radios share them" {
  // These radios can hear only S, whose faults take turns to hide its beacons.
  var lines: List<Text> = ["range 100", "hold packets", "radio S 0 0"]
  for i in 0..200 {
    lines.push("radio r{i} {1 + i / 20} {i % 20}")
    lines.push("lose r{i} from 0")
    lines.push("lose S to r{i} from 0 until {1 + i}")
    for now in 0..25 { lines.push("send r{i} to S at {10 * now}") }
  }

  other_fault = each("crash S", "lose S", "lose S to r0")
  for i in 0..30_000 {
    fault = if i % 2 == 0 { "crash S" } else { other_fault }
    lines.push("{fault} from {10 * i} until {10 * i + 1}")
  }

  expect totals_in_time(arranged(lines, :shuffled)) == "5000 packets: 5000 delivered, 0 failed"
}

test "many packets can wait at a radio that hears none of its many neighbors" {
  (until, totals) =
    each((" until 9", "10000 delivered, 0 failed"), ("", "0 delivered, 10000 failed"))
  var lines: List<Text> = ["range 1000", "hold packets", "radio S 0 0", "radio A 1000 0"]
  lines.push("lose A from 0{until}")
  for i, radio in laid_out(:field, 10_000) {
    lines.push("radio r{i} {radio.x} {radio.y}")
    lines.push("crash r{i} from 0")
    lines.push("send S to A at {i % 10}")
  }

  expect totals_in_time(lines) == "10000 packets: {totals}"
}
