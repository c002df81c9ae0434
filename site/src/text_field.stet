// The field for a saved text that's edited on one line.
import editing { Draft }
import ./layout { Field }

// An input drops line breaks, which an imported text may have. So this shows them as spaces, and
// leaves them in the draft for as long as the field reads the same.
pub view TextField(label: Str, edit value: Draft<Text?>, ...Field) {
  var with_breaks = ""

  fn enter(typed: Str) {
    if on_one_line(@value.text()) != @value.text() { @with_breaks = @value.text() }
    editing.enter(
      edit @value,
      if typed == on_one_line(@with_breaks) { @with_breaks } else { typed },
    )
  }

  <Field
    label={label}
    value={on_one_line(@value.text())}
    form-part={edit @value}
    on.input={enter(value)}
    ...
  />
}

const line_breaks: [Str] = ["\r\n", "\n", "\r", "\u{b}", "\u{c}", "\u{85}", "\u{2028}", "\u{2029}"]

fn on_one_line(text: Str) -> Text {
  var line = Text(text)
  for line_break in line_breaks { line = line.replace(line_break, " ") }
  line
}
