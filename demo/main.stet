// Dinner in a revolving restaurant, whose orders and answers cross two worn transformers.

import linecode { Coupling, CouplingOptions, DiningRoom, Encoder, Kitchen, Receiver, Report }
import random

const worn = CouplingOptions {
  noise: 0.2,
  wobble: 0.4,
  bits_per_turn: 4000,
  slip_chance: 1e-4,
  seed: 3,
}

const dishes: List<Text> = ["onion soup", "oysters", "sea bass", "risotto", "duck", "baked Alaska"]
const order_count = 12

type Restaurant {
  dining_room: DiningRoom = DiningRoom.new(service: 1),
  kitchen: Kitchen = Kitchen.new(),
  to_kitchen: Coupling = Coupling.new(worn),
  from_kitchen: Coupling = Coupling.new(CouplingOptions { ..worn, seed: 4 }),
  round: Int = 0,

  // The two ends need neither of these. They listen in on each side of the first coupling, to show
  // what's sent and what's lost.
  near_tap: Receiver = Receiver.new(),
  far_tap: Receiver = Receiver.new(),
  frames_sent: Int = 0,
}

// Carries the dining room's line to the kitchen and the kitchen's back, and then a tick passes.
fn Restaurant.run_round(edit self) {
  @round += 1
  sent = @dining_room.flush()
  carried = @to_kitchen.carry(sent)
  @listen_in(sent, carried)
  for order in @kitchen.push(carried) { @show(order.contents.utf8_lossy()) }
  for report in @dining_room.push(@from_kitchen.carry(@kitchen.flush())) { @show(describe(report)) }
  if @dining_room.tick() is some(report) { @show(describe(report)) }
}

fn Restaurant.listen_in(edit self, sent: [u8], carried: [u8]) {
  @frames_sent += @near_tap.push(sent).size
  for arrival in @far_tap.push(carried) {
    if arrival is :dropped(damage) { @show("    (dropped: {damage})") }
  }
}

fn Restaurant.show(self, text: Str) { Console.print("{"{@round}".pad_start(4)}  {text}") }

fn describe(report: Report) -> Text {
  match report {
    :confirmed(number) => "    (confirmed: {number})"
    :line_down => "    (the line is down)"
    :line_up => "    (the line is up)"
    :shut_out(service) => "    (shut out by service {service})"
  }
}

fn show_why_a_code_is_needed() {
  zeros = [u8(0); 100]
  var encoder = Encoder.new(), raw = Coupling.new(), coded = Coupling.new()
  encoder.put_bytes(zeros)
  _ = raw.carry(zeros)
  _ = coded.carry(encoder.flush())

  Console.print("100 zero bytes across a new transformer:")
  for (name, coupling) in [("raw  ", raw), ("coded", coded)] {
    level = (coupling.weakest_level * 100.0).to_fixed(0)
    Console.print("  {name}  the signal sags to {level}%, and {coupling.wrong_bits} bits are wrong")
  }
}

fn main() {
  show_why_a_code_is_needed()
  Console.print("\nDinner across two worn ones, by rounds:")

  var restaurant = Restaurant {}, diners = random.new(1)
  for number in 1..=order_count {
    dish = dishes[diners.below(dishes.size)]
    ticket = "order {number}, table {1 + diners.below(20)}: {1 + diners.below(4)} x {dish}"
    _ = restaurant.dining_room.accept(ticket)
    restaurant.run_round()
  }

  while not restaurant.dining_room.unconfirmed().is_empty() { restaurant.run_round() }
  resent = restaurant.frames_sent - order_count

  Console.print(
    "\nAll {order_count} orders reached the kitchen, after {resent.with_noun("resend", "resends")}."
  )
  wrong_bits = restaurant.to_kitchen.wrong_bits + restaurant.from_kitchen.wrong_bits
  slips = restaurant.to_kitchen.slips + restaurant.from_kitchen.slips
  Console.print("Wrong bits: {wrong_bits}. Clock slips: {slips}.")
}
