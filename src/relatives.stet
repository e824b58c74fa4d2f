// The twenty people in the queues.

pub table Side | owner: Str | rival: Side {
  you          | "your"     | :maureen
  maureen      | "her"      | :you
}

claim every side: Side { side.rival != side }

pub const largest_cart = 5

// A shopper who has no items left has gone, so no cart in a queue is empty.
pub type Items = Int where 1 <= it <= largest_cart

// The two households have the same ten carts between them.
pub table Relative | side: Side | title: Str | cart: Items {
  grandma          | :you       | "Grandma"  | 5
  dad              | :you       | "Dad"      | 5
  mom              | :you       | "Mom"      | 4
  aunt             | :you       | "Aunt"     | 4
  grandpa          | :you       | "Grandpa"  | 3
  sister           | :you       | "Sister"   | 3
  brother          | :you       | "Brother"  | 3
  cousin           | :you       | "Cousin"   | 2
  niece            | :you       | "Niece"    | 2
  stepdad          | :you       | "Stepdad"  | 1
  uncle            | :maureen   | "UNCLE"    | 5
  mother           | :maureen   | "MOTHER"   | 5
  husband          | :maureen   | "HUSBAND"  | 4
  daughter         | :maureen   | "DAUGHTER" | 4
  son              | :maureen   | "SON"      | 3
  twin             | :maureen   | "TWIN"     | 3
  nana             | :maureen   | "NANA"     | 3
  nephew           | :maureen   | "NEPHEW"   | 2
  in_law           | :maureen   | "IN-LAW"   | 2
  godson           | :maureen   | "GODSON"   | 1
}

pub data Shopper { relative: Relative, items: Items }

test "the households have the same carts" {
  yours = Relative.all.filter(it => it.side == :you).map(it => it.cart)
  hers = Relative.all.filter(it => it.side == :maureen).map(it => it.cart)
  expect yours.sorted() == hers.sorted()
}
