import ./positions { checkout_of, queues_of }

test "every lane but the stopped ones scans an item" {
  var checkout = checkout_of("grandma 5 | uncle 5, dad 2 | mom 1, twin 3 | | son 3")
  checkout.scan_all_but(0, 4)
  expect checkout.queues == queues_of("grandma 5 | uncle 4, dad 2 | twin 3 | | son 3")
  expect checkout.outside.last() == :mom
  expect checkout.items_left(:you) == 7 and checkout.items_left(:maureen) == 10
}

test "four lanes scan when only one is stopped" {
  var checkout = checkout_of("grandma 5 | uncle 5 | mom 1 | twin 2 | son 3")
  checkout.scan_all_but(2, 2)
  expect checkout.queues == queues_of("grandma 4 | uncle 4 | mom 1 | twin 1 | son 2")
}
