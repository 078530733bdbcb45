// The order in which passes are driven. However it's rearranged, it has each pass exactly once.

pub type Order {
  // The passes' indexes, first to last.
  pub readonly passes: List<Int>,
  // Whether each pass, by its index, is driven from its end to its start.
  pub readonly is_backward: List<Bool>,
}
  claim is_permutation(@passes, range_list(0, @is_backward.size))

pub fn Order.new(count: Size) -> Order {
  claim result.is_backward.size == count

  Order { passes: List.filled_by(count, i => i), is_backward: List.filled(count, false) }
}

// Drives the stretch from place `first` to place `last` the other way: its passes come in the
// opposite order, and each from its other end. The turns within it keep their shapes.
pub fn Order.reverse(edit self, first: Int, last: Int) {
  require 0 <= first <= last < @passes.size
  claim @is_backward.size == old @is_backward.size

  for place in first..=last {
    pass = @passes[place]
    @is_backward[pass] = not @is_backward[pass]
  }

  for i in 0..(last - first + 1) / 2 { @passes.swap(first + i, last - i) }
}

test "reversing a stretch turns each of its passes round" {
  var order = Order(5)
  order.reverse(1, 4)
  order.reverse(2, 2)
  expect order.passes == [0, 4, 3, 2, 1]
  expect order.is_backward == [false, true, true, false, true]
}
