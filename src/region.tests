// Holds x, (3 * x + 1) / 8 and (3 * x + 1) % 8, for x from 0 to 19.
fn divided() -> Region {
  var region = Region(3)
  x = region.draw(Span(zero, Number(20)))
  region = region.divided(0, Division { scale: Number(3), offset: one, divisor: Number(8) })
  for slot, value in [x, Value.along(0, :quotient), Value.along(0, :remainder)] {
    region.set(slot, value)
  }

  region
}

test "a formula is reduced to one axis where it can be" {
  region = divided()
  (x, quotient, remainder) = (Value.along(0), Value.along(0, :quotient), Value.along(0, :remainder))
  product = x.times(Number(3)).plus(one)
  expect region.simplified(product.sub(quotient.times(Number(8)))) == remainder
  expect region.simplified(product.sub(remainder)) == quotient.times(Number(8))
  expect region.simplified(quotient.times(Number(8)).add(remainder)) == product
  expect region.bounds(remainder.neg()) == Span(Number(-7), one)
  expect region.bounds(quotient) == Span(zero, Number(8))
  expect region.example(remainder) == one
}

test "what nothing reads is forgotten, and its inputs are merged" {
  var region = divided(), other = Region(3)
  other.set(1, other.draw(Span(zero, Number(5))))
  region.adopt(other)
  expect region.input_count() == Number(100)
  expect region.forget([true, true, false]) == one
  expect region.sources[0].pattern is none
  expect region.forget([false, true, false]) == Number(20)
  expect region == other
}

// Returns the values at each input of each region, in sorted order.
fn rows(regions: [Region]) -> List<Text> {
  regions
    .flat_map(region => {
      var combinations: List<List<Number>> = [[]]
      for source in region.sources {
        var members = List<Number>()
        while source.first_from(members.last().map(n => n.next()) else source.span.first)
            is some(member) {
          members.push(member)
        }

        expect not members.is_empty()
        combinations = combinations.flat_map(inputs => members.map(member => inputs + [member]))
      }

      combinations.map(
        inputs => "{region.values.filter_map(held => held.map(value => region.value_at(value, inputs)))}"
      )
    })
    .sorted()
}

type Small = Int where 1 <= it <= 24

test "every split keeps each input once, with its values" (
  first: i8,
  length: Small,
  scale: Small,
  offset: i8,
  divisor: Small,
  ends: (u8, u8),
) {
  var whole = Region(3)
  x = whole.draw(Span(Number(first), Number(first + 3 * length)))
  coprime = if scale.gcd(divisor) == 1 and scale % 2 == 1 { scale } else { 1 }
  whole = whole.divided(0, Division {
    scale: Number(coprime),
    offset: Number(offset),
    divisor: Number(divisor),
  })

  for slot, value in [x, Value.along(0, :quotient), Value.along(0, :remainder)] {
    whole.set(slot, value)
  }

  remainder = Axis { source: 0, part: :remainder }
  regions = whole.cut(remainder, Number(ends.0 % divisor))
    .flat_map(part => part.cut(remainder, Number(ends.1 % divisor)))
  expect rows(regions) == rows([whole])
  for region in regions {
    if coprime == 1 { expect rows(region.unzipped(0)) == rows([region]) }
    for part in value.Part.all {
      axis = Axis { source: 0, part }
      range = region.range(axis)
      numbers = List.filled_by(range.size().to_int() else 0, at => range.first.add(Number(at)))
      expect rows(numbers.filter_map(n => region.fixed(axis, n))) == rows([region])
      expect rows(region.cut(axis, numbers[numbers.size / 2])) == rows([region])
    }
  }
}

test "two sources are joined only if they're used as the digits of one number" {
  var region = Region(2)
  high = region.draw(Span(Number(2), Number(5)))
  low = region.draw(Span(one, Number(7)))
  region.set(0, high.times(Number(each(12, -12))).add(low.times(Number(2))))
  expect not region.can_join(1, 0)
  expect rows([region.joined(0, 1)]) == rows([region])
  region.set(1, low)
  expect not region.can_join(0, 1)
}
