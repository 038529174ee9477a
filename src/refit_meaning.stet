// Which times a refitted ruler needs, in the words that the claims on `refit` use.
part of timeline

// An item that has this time could be drawn, if its times had columns.
spec fn Legend.needs_column<V: Equal + Copy + Owned, T: Time>(
  self,
  lanes: [Lane<T, V>],
  at: T,
) -> Bool {
  any index, lane in lanes { is_well_named(lanes, index) and @lane_needs(lane, at) }
}

spec fn is_well_named<T: Time, V: Copy + Owned>(lanes: [Lane<T, V>], index: Int) -> Bool {
  lanes.get(index) is some(lane)
    and is_lane_name(lane.name)
    and every earlier in 0..index { lanes[earlier].name != lane.name }
}

spec fn Legend.lane_needs<V: Equal + Copy + Owned, T: Time>(self, lane: Lane<T, V>, at: T) -> Bool {
  any item in items_of(lane) { @is_sound(item) and item.has_time(at) }
}

spec fn Legend.is_sound<V: Equal + Copy + Owned, T: Time>(self, item: Item<T, V>) -> Bool {
  (any _, value in @values { value == item.value }) and (item.kind is :event or has_length(item))
}

spec fn uses_time<T: Time, V: Copy + Owned>(items: [Item<T, V>], at: T) -> Bool {
  any item in items { item.has_time(at) }
}

spec fn Sifted.needs_column(self, at: T) -> Bool {
  any lane in @sound { uses_time(lane.items, at) }
}
