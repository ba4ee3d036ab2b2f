// What it means for a reply to carry the window flag, and why joining its fields loses none.
part of protocol

pub spec fn has_window_flag(text: Str, is_in_window: Bool) -> Bool {
  text.contains(if is_in_window { "in_window=yes" } else { "in_window=no" })
}

proof fn joined_has(fields: [Text], field: Text) {
  require fields.has(field)

  claim fields.join(" ").contains(field)

  if fields.find(field) is some(index) { field_is_at_offset(fields, index) }
}

// Where a field begins once they're joined.
spec fn offset(fields: [Text], index: Int) -> Int {
  if index <= 0 { 0 } else { fields.first_items(index).join(" ").size + 1 }
}

proof fn field_is_at_offset(fields: [Text], index: Int) {
  require 0 <= index < fields.size

  claim appears_at(fields.join(" "), fields[index], offset(fields, index))
  claim fields.join(" ").contains(fields[index])

  if index < fields.size - 1 { field_is_at_offset(fields[..fields.size - 1], index) }
}
