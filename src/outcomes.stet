// The results that a recipe is meant to have. The orders of a shuffle are numbered from 0, in
// dictionary order, so that they can be counted like any other results.
import ./number { Number, one, zero }
import ./span { Span }

pub type Outcomes = numbers(first: Number, last: Number) | orders(item_count: Size)

// The items of a shuffle are the numbers from 0 up, and each fits in a byte.
pub const max_items = 256

pub fn Outcomes.span(self) -> Span {
  match self {
    :numbers(first, last) => Span(first, last.next())
    :orders(item_count) => Span(zero, factorial(item_count))
  }
}

pub fn Outcomes.item_count(self) -> Size {
  if self is :orders(count) { count } else { 0 }
}

pub fn Outcomes.describe(self) -> Text {
  which = match self {
    :numbers(first, last) => "{first} to {last}"
    :orders(item_count) => "the orders of {item_count.with_noun("item")}"
  }

  "{which} ({@span().size()} in all)"
}

pub fn Outcomes.name_of(self, n: Number) -> Text {
  claim if self is :numbers(_, _) { result == signed_decimal(n.value()) }

  match self {
    :numbers(_, _) => "{n}"
    :orders(item_count) => "[{order_at(n, item_count).map(item => "{item}").join(" ")}]"
  }
}

fn factorial(n: Size) -> Number {
  var product = one
  for factor in 2..=n { product = product.mul(Number(factor)) }
  product
}

pub fn rank_of(order: [u8]) -> Number {
  var rank = zero
  for at, item in order {
    smaller_after = order[at..].count(later => later < item)
    rank = rank.mul(Number(order.size - at)).add(Number(smaller_after))
  }

  rank
}

// Returns what `rank_of` costs, since it compares each item with the later ones.
pub fn ranking_steps(item_count: Size) -> Size { item_count * item_count / 16 }

fn order_at(rank: Number, item_count: Size) -> List<u8> {
  var unused = List.filled_by(item_count, item => u8(item)), order = List<u8>()
  var rest = rank, orders = factorial(item_count)
  while not unused.is_empty() {
    orders = orders.div(Number(unused.size))
    (choice, remainder) = rest.div_mod(orders)
    order.push(unused.remove(choice.to_int() else panic("the rank is below the number of orders")))
    rest = remainder
  }

  order
}
