part of delivery

proof fn own_orders_follow_leftovers(inbox: Inbox, orders: [Order], service: u32) {
  spec leftovers = inbox.leftovers.items()
  spec count = min(leftovers.size, orders.size)
  claim if inbox.waiting_starts_with(orders) {
    if service == inbox.place.service {
      of_service(orders, service) == orders[count..]
    } else {
      of_service(orders, service) + of_service(leftovers[count..], service)
        == of_service(leftovers, service)
    }
  }

  if inbox.waiting_starts_with(orders) {
    spec (earlier, own) = (orders[..count], orders[count..])
    prove orders == earlier + own
  }
}

// The orders that a higher service turns into leftovers are still in their turns.
proof fn waiting_orders_were_accepted_next(service: Service, orders: [Order]) {
  spec own = of_service(orders, service.outbox.service)
  claim if service.has_kept_place and service.inbox.waiting_is_exactly(orders) {
    (service.handed + own).is_prefix_of(service.accepted)
  }

  own_orders_follow_leftovers(service.inbox, orders, service.outbox.service)
}
