import ./positions { checkout_of, queues_of }

test "every lane but the stopped ones scans an item" {
  var checkout = checkout_of("grandma 5 | uncle 5, dad 2 | mom 1, twin 3 | | son 3")
  checkout.scan_all_but(0, 4)
  expect checkout.queues == queues_of("grandma 5 | uncle 4, dad 2 | twin 3 | | son 3")
  expect checkout.outside.last() == :mom
  expect checkout.items_left(:you) == 7 and checkout.items_left(:maureen) == 10
}

test "four lanes scan when only one is stopped" {
  var checkout = checkout_of("grandma 5 | uncle 5 | mom 1 | twin 2 | son 3")
  checkout.scan_all_but(2, 2)
  expect checkout.queues == queues_of("grandma 4 | uncle 4 | mom 1 | twin 1 | son 2")
}

test "the manager sends the back half to the shortest queue, reversed" {
  var checkout = checkout_of(
    "mom 1, dad 2, twin 3, son 1 | aunt 1, niece 1 | uncle 5 | nana 1, nephew 1 | cousin 1, godson 1"
  )
  expect checkout.call_manager(0) == Transfer { to: 2, relatives: [:son, :twin] }
  expect checkout.queues == queues_of(
    "mom 1, dad 2 | aunt 1, niece 1 | uncle 5, son 1, twin 3 | nana 1, nephew 1 | cousin 1, godson 1"
  )
}

test "the middle of an odd queue stays, and a tie goes to the first lane" {
  var checkout = checkout_of("aunt 1 | | mom 1, dad 2, twin 3 | | son 1")
  expect checkout.call_manager(2) == Transfer { to: 1, relatives: [:twin] }
  expect checkout.queues == queues_of("aunt 1 | twin 3 | mom 1, dad 2 | | son 1")
}

test "the manager picks another lane even if this one is as short" {
  var checkout = checkout_of(
    "mom 1, dad 1 | aunt 1, niece 1 | son 1, twin 1 | nana 1, uncle 1 | cousin 1, godson 1"
  )
  expect checkout.call_manager(0) == Transfer { to: 1, relatives: [:dad] }
}

test "the manager has nobody to send from a queue of one or none" {
  var checkout = checkout_of("mom 4 | | | |")
  expect checkout.call_manager(each(0, 1)).relatives.is_empty()
  expect checkout.queues == queues_of("mom 4 | | | |")
}
