test "the differences are the references that a field has lost or gained" (fields: List<(u8, u8)>) {
  pairs = fields.map(((before, now)) => (u32(before % 4), u32(now % 4)))
  changed = pairs.filter(((before, now)) => before != now)
  start = each(0, 3)
  var before = List.filled(start, u32(9)) + pairs.map(pair => pair.0)
  var now = pairs.map(pair => pair.1)
  lost = keep_differences(edit before, 0, start, edit now)
  expect before[..lost] == changed.map(pair => pair.0).filter(target => target != nowhere)
  expect now == changed.map(pair => pair.1).filter(target => target != nowhere)
}
