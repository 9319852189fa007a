// The points that dishes have gained by going unwon at the dinners before this one.
import ./dinner { Dish }

pub type Leftovers { extras: List<Size> }
  claim @extras.size == Dish.all.size

// There are none at a first dinner.
pub fn Leftovers.new() -> Leftovers {
  claim every dish: Dish { result.extra(dish) == 0 }

  Leftovers { extras: List.filled(Dish.all.size, 0) }
}

// The extra points are in the order of `Dish.all`.
pub fn Leftovers.from_extras(take extras: List<Size>) -> Leftovers {
  require extras.size == Dish.all.size

  Leftovers { extras }
}

pub fn Leftovers.extra(self, dish: Dish) -> Size { @extras[Int(dish)] }
