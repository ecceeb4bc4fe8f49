import random
import ./bits { bits_of, line_of }
import ./frames { line_with }
import ./message { Answer, SentOrder }
import ./orders { Hit, answers_on, damaged, dish, dish_line, dishes, numbers, order }

// The services mostly rise, and no two frames have the same contents. Only another kitchen could
// have confirmed any of these orders.
fn drawn_orders(edit rng: random.Rng, has_other_kitchen: Bool) -> List<SentOrder> {
  List.filled_by(40, at => {
    confirmed = if has_other_kitchen and rng.chance(0.2) { rng.below(4) } else { 0 }
    service = u32(at / 10 + rng.below(2))
    SentOrder { order: order(service, confirmed + 1 + rng.below(5), "{at}"), confirmed }
  })
}

test "early orders are held until their turn, and repeats are dropped" {
  var kitchen = Kitchen.new()
  expect kitchen.push(dish_line([1, 3, 64, 3, 1, 4])) == [dish(1)]
  expect answers_on(kitchen.flush()) == [Answer { service: 7, handed: 1, held: (1 << 62) | 0b110 }]
  expect kitchen.push(dish_line([2, 2, 3])) == [dish(2), dish(3), dish(4)]
  expect answers_on(kitchen.flush()) == [Answer { service: 7, handed: 4, held: 1 << 59 }]
  expect kitchen.place() == Place { service: 7, number: 4 }
}

test "there's one answer after any order, even a repeat, and otherwise no line" {
  var kitchen = Kitchen.new()
  expect kitchen.flush() == []
  for _ in 0..2 {
    _ = kitchen.push(dish_line([1]))
    expect answers_on(kitchen.flush()) == [Answer { service: 7, handed: 1, held: 0 }]
    expect kitchen.flush() == []
  }
}

test "a kitchen with no place takes any service" {
  service: u32 = each(0, 1, 0xffff_ffff)
  var kitchen = Kitchen.new()
  expect kitchen.push(dish_line([1], service)) == [dish(1, service)]
}

test "a higher service discards early orders, and a lower one only gets an answer" {
  var kitchen = Kitchen.new()
  expect kitchen.push(dish_line([1, 3]) + dish_line([2], service: 8)) == [dish(1)]
  expect answers_on(kitchen.flush()) == [Answer { service: 8, handed: 0, held: 0b10 }]
  expect kitchen.push(dish_line([1, 2]) + dish_line([5], confirmed: 4)) == []
  expect answers_on(kitchen.flush()) == [Answer { service: 8, handed: 0, held: 0b10 }]
  expect kitchen.push(dish_line([1], service: 8)) == [dish(1, 8), dish(2, 8)]
}

test "a kitchen made from a place goes on from there" {
  var kitchen = Kitchen.new(Place { service: 7, number: 2 })
  expect kitchen.push(dish_line([1], service: 6)) == []
  expect kitchen.push(dish_line([1, 2, 3])) == [dish(3)]
}

test "a kitchen with an older place, or none, skips what's confirmed" {
  place: Place? = each(none, Place { service: 6, number: 900 }, Place { service: 7, number: 1 })
  var kitchen = Kitchen.new(place)
  expect kitchen.push(dish_line([501, 502], confirmed: 500)) == [dish(501), dish(502)]
}

test "skipping drops the held orders that are confirmed, and frees those after them" {
  var kitchen = Kitchen.new()
  expect kitchen.push(dish_line([2, 3, 4, 6])) == []
  expect kitchen.push(dish_line([7], confirmed: 3)) == [dish(4)]
  expect answers_on(kitchen.flush()) == [Answer { service: 7, handed: 4, held: 0b110 }]
}

test "the last number that there is can be handed over" {
  last = 1 << 56
  var kitchen = Kitchen.new()
  expect kitchen.push(dish_line([last, last], confirmed: last - 1)) == [dish(last)]
}

test "a stray changes nothing, and gets no answer" {
  later = SentOrder { order: dish(1, service: 9), confirmed: 0 }.payload()
  stray: List<u8> = each(
    [],
    copy "table 7: 2 x onion soup".bytes,
    Answer { service: 9, handed: 5, held: 0 }.payload(),
    copy later[..20],
    later + List.filled(4096, 0),
    concat([later[..13], u64(65).le_bytes()]),
  )
  var kitchen = Kitchen.new(Place { service: 7, number: 1 })
  expect kitchen.push(line_with([stray])) == [] and kitchen.flush() == []
  expect kitchen.place() == Place { service: 7, number: 1 }
}

test "an order that's waiting on the limit is held, and handing it over brings an answer" {
  var kitchen = Kitchen.new(limit: 2)
  expect kitchen.push(dish_line([1, 2, 3, 5])) == [dish(1), dish(2)]
  expect kitchen.place() == Place { service: 7, number: 2 }
  expect answers_on(kitchen.flush()) == [Answer { service: 7, handed: 2, held: 0b101 }]
  expect kitchen.push([]) == [dish(3)]
  expect answers_on(kitchen.flush()) == [Answer { service: 7, handed: 3, held: 0b10 }]
  expect kitchen.push([]) == [] and kitchen.flush() == []
}

test "a higher service comes after what's still waiting, and shares the call's limit" {
  var kitchen = Kitchen.new(limit: 2)
  expect kitchen.push(dish_line([1, 2, 3, 4, 5])) == [dish(1), dish(2)]
  expect kitchen.push(dish_line([1, 2, 3], service: 8)) == [dish(3), dish(4)]
  expect kitchen.push([]) == [dish(5), dish(1, 8)]
  expect kitchen.push(dish_line([4], service: 8)) == [dish(2, 8), dish(3, 8)]
  expect kitchen.push(dish_line([1, 2], service: 9)) == [dish(4, 8), dish(1, 9)]
}

test "restarting the kitchen loses an earlier service's waiting orders" {
  earlier = dish_line(numbers(1, 5))
  later = dish_line([1], service: 8)
  var kitchen = Kitchen.new(limit: 1)
  expect kitchen.push(earlier + later) == [dish(1)]

  kitchen = Kitchen.new(kitchen.place(), limit: 1)
  expect kitchen.push([]) == [] and kitchen.push(earlier) == []
  expect kitchen.push(later) == [dish(1, service: 8)]
}

test "several services' orders wait in turn, but not those after a gap, even if it's filled later" {
  undamaged = dish_line(numbers(1, 5))
  line = damaged(undamaged, Hit { order: 4 })
    + dish_line([1, 2], service: 8)
    + dish_line([1], service: 9)

  var kitchen = Kitchen.new(limit: 2)
  expect kitchen.push(line) == dishes(1, 2)
  expect kitchen.push(each([], undamaged)) == [dish(3), dish(1, service: 8)]
  expect kitchen.push([]) == [dish(2, service: 8), dish(1, service: 9)]
  expect kitchen.push([]) == []
}

test "skipping drops the waiting orders that are confirmed" {
  var kitchen = Kitchen.new(limit: 1)
  expect kitchen.push(dish_line([1, 2, 3, 4]) + dish_line([5], confirmed: 3)) == [dish(1)]
  expect kitchen.push([]) == [dish(4)]
}

test "an earlier service's waiting orders aren't skipped, whatever its frames say is confirmed" {
  var kitchen = Kitchen.new(limit: 1)
  expect kitchen.push(dish_line([1, 2, 3]) + dish_line([1], service: 8)) == [dish(1)]
  expect kitchen.push(dish_line([4], confirmed: 3)) == [dish(2)]
  expect kitchen.push([]) == [dish(3)]
  expect kitchen.push([]) == [dish(1, 8)]
  expect kitchen.push([]) == []
}

test "a higher service skips what's confirmed at once, though an earlier one's order is waiting" {
  var kitchen = Kitchen.new(limit: 1)
  holding_five = Answer { service: 8, handed: 4, held: 0b1 }
  expect kitchen.push(dish_line([1, 2]) + dish_line([5], service: 8, confirmed: 4)) == [dish(1)]
  expect kitchen.place() == Place { service: 8, number: 4 }
  expect answers_on(kitchen.flush()) == [holding_five]
  expect kitchen.push([]) == [dish(2)]
  expect answers_on(kitchen.flush()) == [holding_five]
  expect kitchen.push([]) == [dish(5, 8)]
  expect kitchen.place() == Place { service: 8, number: 5 }
}

test "a repeat with other contents doesn't replace an order that's waiting, or one that's early" {
  repeat = line_with([SentOrder { order: order(7, 2, "other"), confirmed: 0 }.payload()])
  var kitchen = Kitchen.new(limit: 1)
  expect kitchen.push(each(dish_line([1, 2]) + repeat, dish_line([2]) + repeat + dish_line([1])))
    == [dish(1)]
  expect kitchen.push([]) == [dish(2)]
}

test "a limit changes only when orders are handed over" (seed: Int, has_other_kitchen: Bool) {
  var rng = random.new(seed)
  all_sent = drawn_orders(edit rng, has_other_kitchen)
  limit = 1 + rng.below(3)
  var limited = Kitchen.new(limit: limit), unlimited = Kitchen.new()
  var calls = List<List<Order>>(), expected = List<Order>()
  for chunk in line_with(all_sent.map(sent => sent.payload())).chunks(1 + rng.below(2000)) {
    calls.push(limited.push(chunk))
    expected.append(unlimited.push(chunk))
  }

  for _ in 0..expected.size.ceil_div(limit) { calls.push(limited.push([])) }
  expect calls.all(call => call.size <= limit) and limited.place() == unlimited.place()

  // It may skip an order that a frame said was confirmed.
  handed = calls.join([])
  expect handed == expected.filter(each => {
    handed.has(each)
      or not all_sent.any(
        sent => sent.order.service == each.service and sent.confirmed >= each.number
      )
  })
}

test "the largest limit holds nothing back" {
  var kitchen = Kitchen.new(limit: Int.max_value())
  expect kitchen.push(dish_line([2, 1])) == [dish(1), dish(2)]
}

test "a frame that loses its first bit is heard if the chunk before ends with the same bit" {
  second = bits_of(dish_line([2]))
  var kitchen = Kitchen.new()
  expect kitchen.push(line_of("0101010{second[10..11]}")) == []
  expect kitchen.push(line_of(second[11..] + "01010101")) == []
  expect answers_on(kitchen.flush()) == [Answer { service: 7, handed: 0, held: 0b10 }]
}
