test "a wide object's room holds it, and wastes less than half" {
  field_count = each(17, 32, 33, 1000, 1 << 30, (1 << 31) - 1)
  order = room_order(field_count)
  expect order < room_sizes
  expect field_count <= (1 << order) <= 2 * field_count - 1
}
