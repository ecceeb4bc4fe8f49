// One turn of a revolving restaurant, whose orders cross a worn transformer to reach the kitchen.

import linecode { Coupling, CouplingOptions, Encoder, Receiver }
import random

const worn = CouplingOptions {
  noise: 0.2,
  wobble: 0.4,
  bits_per_turn: 12_000,
  slip_chance: 1e-4,
  seed: 3,
}

const dishes: List<Text> = ["onion soup", "oysters", "sea bass", "risotto", "duck", "baked Alaska"]
const order_count = 12
const idle_words_between_orders = 40

type Restaurant {
  dining_room: Encoder = Encoder.new(),
  coupling: Coupling = Coupling.new(worn),
  kitchen: Receiver = Receiver.new(),
  bits_sent: Int = 0,
}

// Sends a ticket once, and returns whether the kitchen printed one. That stands for the kitchen's
// bell, since the coupling only runs one way.
fn Restaurant.send(edit self, ticket: Str) -> Bool {
  bearing = "{@bits_sent % worn.bits_per_turn * 360 / worn.bits_per_turn}°".pad_start(5)
  @dining_room.put_frame(ticket)
  for _ in 0..idle_words_between_orders { @dining_room.put_control(:idle) }
  line = @dining_room.flush()
  @bits_sent += line.size * 8

  var was_printed = false
  for arrival in @kitchen.push(@coupling.carry(line)) {
    match arrival {
      :frame(payload) => {
        Console.print("{bearing}  {payload.utf8_lossy()}")
        was_printed = true
      }
      :dropped(damage) => Console.print("{bearing}      (dropped: {damage})")
      :fault(_) => {}
    }
  }

  was_printed
}

fn show_why_a_code_is_needed() {
  zeros = [u8(0); 100]
  var encoder = Encoder.new(), raw = Coupling.new(), coded = Coupling.new()
  encoder.put_bytes(zeros)
  _ = raw.carry(zeros)
  _ = coded.carry(encoder.flush())

  Console.print("100 zero bytes across a new transformer:")
  for (name, coupling) in [("raw  ", raw), ("coded", coded)] {
    level = (coupling.weakest_level * 100.0).to_fixed(0)
    Console.print("  {name}  the signal sags to {level}%, and {coupling.wrong_bits} bits are wrong")
  }
}

fn main() {
  show_why_a_code_is_needed()
  Console.print("\nDinner across a worn one, whose gap is widest at 180°:")

  var restaurant = Restaurant {}, diners = random.new(1), resent = 0
  for number in 1..=order_count {
    dish = dishes[diners.below(dishes.size)]
    ticket = "order {number}, table {1 + diners.below(20)}: {1 + diners.below(4)} x {dish}"
    while not restaurant.send(ticket) { resent += 1 }
  }

  Console.print(
    "\nAll {order_count} orders reached the kitchen, after {resent.with_noun("resend", "resends")}."
  )
  Console.print(
    "Wrong bits: {restaurant.coupling.wrong_bits}. Clock slips: {restaurant.coupling.slips}."
  )
}
