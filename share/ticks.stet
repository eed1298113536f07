// The boxes that someone has ticked or unticked in a quote's form, by their items' ids.

// `ids` with those ticks made. An item whose box they haven't touched stays in, or stays out.
pub fn with_ticks(ids: [Int], ticks: Map<Int, Bool>) -> List<Int> {
  claim every id: Int { result.has(id) == (ticks.get(id) else ids.has(id)) }

  ids.filter(id => not ticks.has(id)) + ticks.keys().filter(id => ticks.get(id) == true)
}

expect with_ticks([1, 2, 3], Map.of_pairs([(2, false), (3, true), (4, true), (5, false)]))
  == [1, 3, 4]
