// Finds out which of a geometry's positions are swapped, and which are surely right.
import ./bounds { Bounds }
import ./mend { Group }
import ./order { Order, judge }
import ./remedies { has_order, is_order_among, is_order_in }
import ./syntax { Value }
import ./vertex { vertex_of }

pub fn order_of(position: Value, park: Bounds?) -> Order {
  claim every order: Order { (result == order) == has_order(position, park, order) }

  vertex = vertex_of(position, park) else return :unsure
  if vertex.fault is :impossible_latitude { return :strong_swap }
  if vertex.fault is :fits_reversed { return :weak_swap }
  point = vertex.point else return :unsure
  if_reversed = judge(point.latitude, point.longitude, park)
  if if_reversed?.kind == :swapped { :surely_right } else { :unsure }
}

// Reading positions is most of a repair's work. So a survey reads each one at most once, however
// many questions it's asked, and only goes as far as it must to answer them.
pub type Survey {
  positions: List<read Value>,
  park: Bounds?,
  done: Size = 0,
  seen: List<Order> = [],
}
  claim @done <= @positions.size
  claim every order: Order {
    @seen.has(order) == is_order_among(@positions[..@done], @park, order)
  }

pub spec fn Survey.includes(self, order: Order) -> Bool { is_order_among(@positions, @park, order) }

pub fn Survey.new(groups: [Group], park: Bounds?) -> Survey {
  from groups
  claim every order: Order { result.includes(order) == is_order_in(groups, park, order) }

  var positions = List<read Value>()
  for g, group in groups {
    invariant every order: Order {
      is_order_among(positions, park, order) == is_order_in(groups[..g], park, order)
    }

    for c, chain in group {
      invariant every order: Order {
        is_order_among(positions, park, order)
          == (is_order_in(groups[..g], park, order)
            or group[..c].any(each => is_order_among(each.positions, park, order)))
      }

      spec before = positions
      positions.reserve(chain.positions.size)
      for i, position in chain.positions {
        invariant identical(positions[..], before + chain.positions[..i])

        positions.push(position)
      }
    }
  }

  Survey { positions, park }
}

// Whether any of the geometry's positions has an order that's wanted.
pub fn Survey.finds(edit self, is_wanted: fn(Order) -> Bool) -> Bool {
  claim result == any order: Order { is_wanted(order) and @includes(order) }
  claim every order: Order { @includes(order) == (old self).includes(order) }

  if @seen.any(order => is_wanted(order)) { return true }
  while @done < @positions.size {
    order = order_of(@positions[@done], @park)
    @done += 1
    _ = @seen.push_unique(order)
    if is_wanted(order) { return true }
  }

  false
}
