import ./value { Axis, Part }

type Small = Int where 1 <= it <= 24

test "layers add up to the inputs behind each number" (
  first: i8,
  length: u8,
  scale: Small,
  offset: i8,
  divisor: Small,
  boundary: u8,
  part: Part,
  is_negated: Bool,
) {
  coprime = if scale.gcd(divisor) == 1 { scale } else { 1 }
  var whole = Region(0)
  _ = whole.draw(Span(Number(first), Number(Int(first) + length + 1)))
  whole = whole.divided(0, Division {
    scale: Number(coprime),
    offset: Number(offset),
    divisor: Number(divisor),
  })

  sign = if is_negated { -1 } else { 1 }
  for region in whole.cut(Axis { source: 0, part: :remainder }, Number(boundary % divisor)) {
    var expected = Map<Int, Int>()
    for input in Int(first)..=Int(first) + length {
      dividend = coprime * input + offset
      along = match part {
        :input => input
        :quotient => dividend.floor_div(divisor)
        :remainder => dividend.floor_mod(divisor)
      }

      if region.sources[0].has(Number(input)) { expected.increment(sign * along + 7) }
    }

    layers = spread(region, Value.along(0, part).times(Number(sign)).plus(Number(7)))
    expect total(layers, layer => layer.members.size()) == Number(expected.values().sum())
    for n, inputs in expected {
      expect total(layers, layer => Number(Int(layer.members.has(Number(n))))) == Number(inputs)
    }
  }
}

fn total(layers: [Layer], members: fn(Layer) -> Number) -> Number {
  var sum = zero
  for layer in layers { sum = sum.add(members(layer).mul(layer.inputs)) }
  sum
}
