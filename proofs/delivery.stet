part of delivery

proof fn own_orders_follow_leftovers(inbox: Inbox, orders: [Order], service: u32) {
  spec leftovers = inbox.leftovers.items()
  spec count = min(leftovers.size, orders.size)
  claim if inbox.waiting_starts_with(orders) {
    if service == inbox.place.service {
      of_service(orders, service) == orders[count..]
    } else {
      of_service(orders, service) + of_service(leftovers[count..], service)
        == of_service(leftovers, service)
    }
  }

  if inbox.waiting_starts_with(orders) {
    spec (earlier, own) = (orders[..count], orders[count..])
    prove orders == earlier + own
  }
}
