// Helps to write reports.
import printf
import unicode

// Returns "a", "a and b" or "a, b and c".
pub fn listed(items: [Text]) -> Text {
  if items.size <= 1 { return items.join("") }
  "{items[..items.size - 1].join(", ")} and {items[items.size - 1]}"
}

// Returns "a, b, c" as one line, even if an item has a line break in it.
pub fn on_one_line(items: [Text]) -> Text { printf.replace_control_chars(items.join(", ")) }

// A wider label sticks out, so that it doesn't push every other row across the screen.
const widest_aligned_label = 32

// Returns a heading, and below it an indented row for each label and what's said about it.
pub fn section(heading: Str, rows: [(Text, Text)]) -> Text {
  var width = 0
  for (label, _) in rows {
    label_width = unicode.display_width(label)
    if label_width <= widest_aligned_label { width = max(width, label_width) }
  }

  var text = "{heading}\n"
  for (label, remark) in rows {
    padding = " ".repeat(max(width - unicode.display_width(label), 0))

    // A remark can quote a table that someone else made.
    text.add("  {label}{padding}  {printf.replace_control_chars(remark)}\n")
  }

  text
}

expect listed(["a"]) == "a"
expect listed(["a", "b", "c"]) == "a, b and c"
expect on_one_line(["a", "b\nc"]) == "a, b\u{fffd}c"
expect section("Terms:", [("é", "one"), ("abc", "two")]) == "Terms:\n  é    one\n  abc  two\n"
expect not section("Levels:", [("a", "\u{1b}[2J")]).contains("\u{1b}")
