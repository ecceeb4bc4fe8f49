part of delivery

proof fn own_orders_follow_leftovers(inbox: Inbox, orders: [Order], service: u32) {
  spec leftovers = inbox.leftovers.items()
  spec count = min(leftovers.size, orders.size)
  claim if inbox.are_next(orders) {
    if service == inbox.place.service {
      of_service(orders, service) == orders[count..]
    } else {
      of_service(orders, service) + of_service(leftovers[count..], service)
        == of_service(leftovers, service)
    }
  }

  if inbox.are_next(orders) {
    spec (earlier, own) = (orders[..count], orders[count..])
    prove orders == earlier + own
    prove leftovers == earlier + leftovers[count..]
    filter_join(earlier, own, order => order.service == service)
    filter_join(earlier, leftovers[count..], order => order.service == service)
    if service == inbox.place.service {
      filter_none(earlier, order => order.service == service)
      filter_all(own, order => order.service == service)
    } else {
      filter_none(own, order => order.service == service)
    }
  }
}
