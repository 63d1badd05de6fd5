// Names, values and records as text.
import shlex
import ./view { Record, ShownField, Value }
import ./writes { Original, Stamp }

// Quotes a name or a value if it needs that, just as a scenario would.
pub fn quoted(text: Str) -> Text {
  if not text.chars.any(char => char.is_unsafe_to_print()) { return shlex.quote(text) }

  "$'{text.bytes.map(escaped).join("")}'"
}

fn escaped(byte: u8) -> Text {
  if byte.is_letter() or byte.is_digit() or byte == ' ' {
    "{Char(byte)}"
  } else {
    "\\x{byte.hex(2)}"
  }
}

pub fn stamp_text(stamp: Stamp) -> Text { "{quoted(stamp.author)}@{stamp.time}" }

pub fn original_text(original: Original) -> Text {
  "{quoted(original.text)} from v{original.version}"
}

pub fn record_text(record: Record) -> Text {
  fields = record.fields.map(field => "{quoted(field.name)} = {content_text(field)}")
  "{quoted(record.key)}: {if fields.is_empty() { "(no fields)" } else { fields.join(", ") }}"
}

pub fn content_text(field: ShownField) -> Text {
  match (field.content, field.shape) {
    (:default(text), :single) => "{quoted(text)} (default)"
    (:default(text), :list) => "[{quoted(text)}] (default)"
    (:values(values), :single) => if values.is_empty() { "(unset)" } else { entry_text(values) }
    (:values(values), :list) => "[{view.entries(values).map(entry_text).join(", ")}]"
  }
}

// Values that conflict are all shown, so whoever replaces them has seen what they replace.
fn entry_text(values: [Value]) -> Text { values.map(value => quoted(value.text)).join(" | ") }

pub fn indented(lines: [Text]) -> List<Text> { lines.map(line => "  {line}") }
