// A lemma about a list of everyone's ids that's in the order of the standings.

part of halving

// Nobody stands above themselves, so no id is repeated.
proof fn everyone_is_counted<Candidate: Owned>(scheduler: Scheduler<Candidate>, order: [Size]) {
  require scheduler.is_in_order(order), every id in 0..scheduler.paths.size { order.has(id) }
  claim order.size == scheduler.paths.size

  pigeonhole_in_range(order, id => id, 0, scheduler.paths.size)
  pigeonhole(range_list(0, scheduler.paths.size), id => id, order.map(id => Int(id)))
}
