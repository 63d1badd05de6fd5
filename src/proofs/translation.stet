part of translation

proof fn up_undoes_down(
  declarations: [Declaration],
  older: Str,
  newer: Str,
  low: Version,
  high: Version,
) {
  claim (carried_up(declarations, older, low, high) == newer)
    == (carried_down(declarations, newer, low, high) == older)

  if declarations.last() is some(last) {
    earlier = declarations[..declarations.size - 1]
    up_undoes_down(earlier, older, newer, low, high)
    if carried(last.step, :down, newer) is some(before) {
      up_undoes_down(earlier, older, before, low, high)
    }
  }
}

proof fn same_version_keeps_name(declarations: [Declaration], name: Str, version: Version) {
  claim carried_up(declarations, name, version, version) == name
}

proof fn lost_field_stays_lost(
  declarations: [Declaration],
  count: Int,
  name: Str,
  low: Version,
  high: Version,
) {
  require 0 <= count <= declarations.size
  claim if carried_up(declarations[..count], name, low, high) is none {
    carried_up(declarations, name, low, high) is none
  }

  if count < declarations.size {
    lost_field_stays_lost(declarations[..declarations.size - 1], count, name, low, high)
  }
}
