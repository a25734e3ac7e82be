// How bags and sand move: from a depot's stock into a load, into a site's wall, and back.
import json { Json }
import sql { Row }
import ./units { Amount, Bags, KgPerBag }

// What a depot has. Nothing else is ever available.
pub data Stock { empty_bags: Amount = 0, sand_kg: Amount = 0, filled_bags: Amount = 0 }
pub Stock is Json
pub Stock is Row

// All that one movement can touch: a depot, a load and a site's wall.
pub data Holdings { depot: Stock, loaded_bags: Amount, placed_bags: Amount }

pub type Movement =
  | received(Stock)
  | written_off(Stock)
  | filled(bags: Bags, sand_kg_per_bag: KgPerBag)
  | loaded(Bags)
  | returned(Bags)
  | placed(Bags)
  | recovered(reusable: Amount, discarded: Amount)

pub type Refusal =
  | not_enough_empty_bags
  | not_enough_sand
  | not_enough_filled_bags
  | not_enough_loaded_bags
  | not_enough_placed_bags
  | too_much_stock

// What a movement adds to each count. What it takes away is negative.
pub data Change {
  empty_bags: Int = 0,
  sand_kg: Int = 0,
  filled_bags: Int = 0,
  loaded_bags: Int = 0,
  placed_bags: Int = 0,
}

pub Change is Json
pub Change is Row

pub fn Movement.change(self) -> Change {
  match self {
    :received(more) => Change {
      empty_bags: more.empty_bags,
      sand_kg: more.sand_kg,
      filled_bags: more.filled_bags,
    }
    :written_off(lost) => Change {
      empty_bags: -lost.empty_bags,
      sand_kg: -lost.sand_kg,
      filled_bags: -lost.filled_bags,
    }
    :filled(bags, kg) => Change { empty_bags: -bags, sand_kg: -bags * kg, filled_bags: bags }
    :loaded(bags) => Change { filled_bags: -bags, loaded_bags: bags }
    :returned(bags) => Change { loaded_bags: -bags, filled_bags: bags }
    :placed(bags) => Change { loaded_bags: -bags, placed_bags: bags }
    :recovered(reusable, discarded) => Change {
      placed_bags: -(reusable + discarded),
      filled_bags: reusable,
    }
  }
}

pub fn Holdings.after(self, movement: Movement) -> Holdings {
  // Filling uses one empty bag and the set sand for each bag, and is only refused for lack of them.
  claim if movement is :filled(bags, kg) {
    succeeds
      == (@depot.empty_bags >= bags
        and @depot.sand_kg >= bags * kg
        and Amount.of(@depot.filled_bags + bags) is not none)
  }

  claim if succeeds and movement is :filled(bags, kg) {
    result.depot.filled_bags == @depot.filled_bags + bags
      and result.depot.empty_bags == @depot.empty_bags - bags
      and result.depot.sand_kg == @depot.sand_kg - bags * kg
  }

  // Placing makes nothing available, and a bag only leaves a wall by being recovered.
  claim if succeeds and movement is :placed(bags) {
    result.depot == @depot and result.placed_bags == @placed_bags + bags
  }

  claim if succeeds and result.placed_bags < @placed_bags { movement is :recovered(_, _) }

  // No bag appears or vanishes unless the movement says so.
  claim if succeeds { all_bags(result) == all_bags(self) + bags_gained(movement) }

  // Nor does any sand.
  claim if succeeds {
    result.depot.sand_kg == @depot.sand_kg + sand_gained(movement)
  }

  // A bag is only handed on from where it is, and is then no longer there.
  claim if succeeds {
    match movement {
      :loaded(bags) => has_moved(self, result, filled: -bags, loaded: bags, placed: 0)
      :returned(bags) => has_moved(self, result, filled: bags, loaded: -bags, placed: 0)
      :placed(bags) => has_moved(self, result, filled: 0, loaded: -bags, placed: bags)
      :recovered(reusable, discarded) =>
        has_moved(self, result, filled: reusable, loaded: 0, placed: -reusable - discarded)
      :received(_) | :written_off(_) | :filled(_, _) =>
        result.loaded_bags == @loaded_bags and result.placed_bags == @placed_bags
    }
  }

  change = movement.change()
  Holdings {
    depot: Stock {
      empty_bags: as_amount(@depot.empty_bags + change.empty_bags, :not_enough_empty_bags),
      sand_kg: as_amount(@depot.sand_kg + change.sand_kg, :not_enough_sand),
      filled_bags: as_amount(@depot.filled_bags + change.filled_bags, :not_enough_filled_bags),
    },
    loaded_bags: as_amount(@loaded_bags + change.loaded_bags, :not_enough_loaded_bags),
    placed_bags: as_amount(@placed_bags + change.placed_bags, :not_enough_placed_bags),
  }
}

fn as_amount(count: Int, if_negative: Refusal) -> Amount {
  if count < 0 { fail if_negative }
  Amount.of(count) else fail Refusal.too_much_stock
}

spec fn all_bags(holdings: Holdings) -> Int {
  holdings.depot.empty_bags
    + holdings.depot.filled_bags
    + holdings.loaded_bags
    + holdings.placed_bags
}

spec fn bags_gained(movement: Movement) -> Int {
  match movement {
    :received(more) => more.empty_bags + more.filled_bags
    :written_off(lost) => -(lost.empty_bags + lost.filled_bags)
    :recovered(_, discarded) => -discarded
    :filled(_, _) | :loaded(_) | :returned(_) | :placed(_) => 0
  }
}

spec fn sand_gained(movement: Movement) -> Int {
  match movement {
    :received(more) => more.sand_kg
    :written_off(lost) => -lost.sand_kg
    :filled(bags, kg) => -bags * kg
    :loaded(_) | :returned(_) | :placed(_) | :recovered(_, _) => 0
  }
}

spec fn has_moved(
  before: Holdings,
  after: Holdings,
  filled: Int,
  loaded: Int,
  placed: Int,
) -> Bool {
  after.depot.filled_bags == before.depot.filled_bags + filled
    and after.loaded_bags == before.loaded_bags + loaded
    and after.placed_bags == before.placed_bags + placed
}
