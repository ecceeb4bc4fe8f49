// Helpers for the tests of the two ends. The service is 7, unless a test says otherwise.

import ./code { word_size }
import ./dining_room { DiningRoom }
import ./frame
import ./frames { line_with, payloads_on }
import ./message { Answer, Number, Order, SentOrder }
import ./outbox { Report, Wait }

pub fn numbers(first: Number, last: Number) -> List<Number> {
  List.filled_by(last + 1 - first, at => Number(first + at))
}

pub fn order(service: u32, number: Number, contents: Str) -> Order {
  Order { service, number, contents: copy contents.bytes }
}

// An order whose contents say which it is, such as "7:2". Given a size, that repeats to fill it.
pub fn dish(number: Number, service: u32 = 7, size: Size? = none) -> Order {
  name = "{service}:{number}"
  bytes = size else name.size
  order(service, number, name.repeat(bytes.ceil_div(name.size))[..bytes])
}

pub fn dishes(first: Number, last: Number, service: u32 = 7, size: Size? = none) -> List<Order> {
  numbers(first, last).map(number => dish(number, service, size))
}

// A new dining room that has accepted these orders, and hasn't sent them.
pub fn room_with(orders: [Order], wait: Wait? = none) -> DiningRoom {
  service = orders[0].service
  var room = if wait is some(ticks) {
    DiningRoom.new(service, ticks)
  } else {
    DiningRoom.new(service)
  }

  for each in orders { expect room.accept(each.contents) == each.number }
  room
}

// A line with these dishes, in any order. Each frame says that `confirmed` orders are confirmed.
pub fn dish_line(wanted: [Number], service: u32 = 7, confirmed: Number = 0) -> List<u8> {
  line_with(wanted.map(number => SentOrder { order: dish(number, service), confirmed }.payload()))
}

pub fn numbers_on(line: [u8]) -> List<Number> {
  payloads_on(line)
    .map(payload => message.order_in(payload)?.order.number else panic("not an order"))
}

pub fn answers_on(line: [u8]) -> List<Answer> {
  payloads_on(line).map(payload => message.answer_in(payload) else panic("not an answer"))
}

pub fn confirming(first: Number, last: Number) -> List<Report> {
  numbers(first, last).map(number => Report.confirmed(number))
}

// A bit to flip in one order's frame. It's counted on the line, where a byte takes ten bits, from
// the start of that part of the order.
pub data Hit { order: Number, part: OrderPart = :contents, bit: Size = 0 }
pub type OrderPart = header | contents

// The line has to be the first from its encoder, and to have the order just once.
pub fn damaged(take line: List<u8>, hit: Hit) -> List<u8> {
  sent = numbers_on(line)
  earlier = payloads_on(line)[..sent.find(hit.order) else panic("that order isn't on the line")]

  // An encoder opens its line with one alignment word.
  frame_start = 1 + earlier.sum(payload => frame.overhead + payload.size)
  payload_start = frame_start + frame.opening_size + frame.header_size
  part_start = payload_start + if hit.part == :contents { message.order_header_size } else { 0 }
  bit = word_size * part_start + hit.bit
  line[bit / 8] ^= 0x80 >> (bit % 8)
  expect numbers_on(line) == sent.filter(number => number != hit.order)
  line
}
