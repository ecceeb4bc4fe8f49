// Runs a dining room and a kitchen at full size, and fails if an order or the memory goes astray.

import linecode { DiningRoom, Kitchen, Limit }
import random
import unix
import ./timing { timed }

const order_count = 1_000_000
const noise_size = 16_000_000
const max_memory_with_noise = 64_000_000

fn contents_for(number: Int) -> Text { number.zero_pad(100) }

// Runs a round, which must hand over and confirm the next orders. Returns the last one's number.
fn serve(edit room: DiningRoom, edit kitchen: Kitchen, served: Int) -> Int {
  handed = kitchen.push(room.flush())
  reports = room.push(kitchen.flush())
  if room.tick() is not none or handed.is_empty() or reports.size != handed.size {
    panic("a clean round went wrong")
  }

  for at, order in handed {
    number = served + 1 + at
    if order.number != number
        or order.contents != contents_for(number).bytes
        or reports[at] != :confirmed(order.number) {
      panic("order {number} went wrong")
    }
  }

  served + handed.size
}

fn peak_memory() -> Int {
  :ok(_, _, bytes) = Process.resource_usage() else panic("can't measure memory")
  bytes
}

fn hear_noise(name: Str, noise: [u8]) {
  var room = DiningRoom.new(7), kitchen = Kitchen.new()
  _ = room.accept(contents_for(1))
  _ = serve(edit room, edit kitchen, 0)
  if kitchen.push(noise) != [] or room.push(noise) != [] or kitchen.flush() != [] {
    panic("{name} were heard")
  }

  _ = room.accept(contents_for(2))
  _ = serve(edit room, edit kitchen, 1)
  Console.print("16 MB of {name} in one chunk: the peak is {peak_memory() / 1_000_000} MB")
  if peak_memory() >= max_memory_with_noise { panic("{name} filled the memory") }
}

fn send_many(limit: Limit?) {
  var room = DiningRoom.new(7), kitchen = Kitchen.new(limit: limit), served = 0
  for number in 1..=order_count { _ = room.accept(contents_for(number)) }
  while not room.unconfirmed().is_empty() {
    expected = min(served + (limit else 64), order_count)
    served = serve(edit room, edit kitchen, served)
    if served != expected { panic("a round ended at order {served}, and not {expected}") }
  }

  if served != order_count { panic("only {served} orders were served") }
}

// All but one of the orders wait at the same time, since the services' lines come in one chunk.
fn restart_many() {
  var line = List<u8>(), kitchen = Kitchen.new(limit: 1)
  for service in 0..order_count / 64 {
    var room = DiningRoom.new(u32(service))
    for number in 1..=64 { _ = room.accept(contents_for(64 * service + number)) }
    line.append(room.flush())
  }

  var handed = kitchen.push(line)
  for count in 1..=order_count {
    if handed.size != 1 or handed[0].contents != contents_for(count).bytes {
      panic("call {count} went wrong")
    }

    handed = kitchen.push([])
  }

  if not handed.is_empty() { panic("too many orders were served") }
}

fn show_cost<E>(name: Str, work: fn() fails E) {
  (_, time) = timed(work)
  Console.print("{name}: {time.float_seconds().to_fixed(2)} s, {peak_memory() / 1_000_000} MB")
}

fn main() {
  var noise = List.filled(noise_size, u8(0)), rng = random.new(1)
  hear_noise("zeros", noise)
  for edit byte in noise { byte = u8(rng.below(256)) }
  hear_noise("random bytes", noise)

  // These come last, since the peak never goes down.
  show_cost("A million 100-byte orders", () => send_many(limit: none))
  show_cost("A million 100-byte orders, 3 at a time", () => send_many(limit: 3))
  show_cost("A million orders waiting, 64 to a service", restart_many)
}
