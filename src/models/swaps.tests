// Compares the counter with a list of the orders that a few swaps give, one for each input.
import ../compiler
import ../counter { Method }
import ../helpers { counted }
import ../number { Number }

// One swap of a shuffle. It draws three bits, and picks a position below `bound` from them.
data Swap { position: u8, bound: u8, multiplies: Bool }

test "a shuffle of four items agrees with making its swaps on every input" (
  swaps: List<Swap>,
  method: Method,
) {
  var source = "shuffle 4\n", orders: List<List<Int>> = [[0, 1, 2, 3]]
  for step in swaps.first_items(4) {
    (position, bound) = (Int(step.position) % 4, Int(step.bound) % 4 + 1)
    source.add(
      "swap {position}, bits(3) {if step.multiplies { "* {bound} >> 3" } else { "% {bound}" }}\n"
    )
    orders = orders.flat_map(order => List.filled_by(8, drawn => {
      var next = copy order
      next.swap(position, if step.multiplies { drawn * bound / 8 } else { drawn % bound })
      next
    }))
  }

  var inputs = Map<Text, Int>()
  for order in orders {
    inputs.increment("[{order.map(item => "{item}").join(" ")}]")
  }

  odds = counted(source, method, 5_000_000).odds
  expect odds.total == Number(orders.size)
  for rank in 0..24 {
    name = compiler.compile(source).outcomes.name_of(Number(rank))
    expect odds.weight_of(Number(rank)) == Number(inputs.get(name) else 0)
  }
}
