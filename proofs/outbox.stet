part of outbox

pub proof fn due_orders_are_unconfirmed(outbox: Outbox, payloads: [List<u8>], count: Int) {
  require count <= outbox.unconfirmed.size, outbox.are_due(payloads, count)
  claim every payload in payloads {
    message.order_in(payload) is some(sent)
      and sent.confirmed == outbox.confirmed
      and sent.order.number <= outbox.confirmed + count
      and sent.order == outbox.unconfirmed[sent.order.number - outbox.confirmed - 1]
  }

  decreases count

  if count > 0 {
    spec earlier = payloads[..payloads.size - Int(outbox.should_send(count - 1))]
    due_orders_are_unconfirmed(outbox, earlier, count - 1)
  }
}

pub proof fn oldest_is_sent_first(outbox: Outbox, payloads: [List<u8>], count: Int) {
  require count <= outbox.unconfirmed.size, outbox.are_due(payloads, count)
  claim if count > 0 and outbox.should_send(0) {
    payloads.size > 0 and message.order_in(payloads[0])?.order == outbox.unconfirmed[0]
  }

  decreases count

  if count > 1 {
    spec earlier = payloads[..payloads.size - Int(outbox.should_send(count - 1))]
    oldest_is_sent_first(outbox, earlier, count - 1)
  }
}
