// Lists a name's levels, from the entry outward, with each value decoded.
import codec
import ./ber
import ./names { Name, Part }
import ./symbols
import ./writing

pub fn explain(name: Name) -> Text {
  var output = "name  {writing.write_name(name)}\npath  {writing.write_path(name)}\n"
  for level, component in name.reversed() {
    for index, part in component {
      label = if index == 0 { "{level + 1}" } else { "+" }
      output.add("{label.pad_start(4)}  {describe(part)}\n")
    }
  }

  output
}

fn describe(part: Part) -> Text {
  match part.value {
    :text(text) => describe_text(part.attribute, text)
    :encoded(bytes) if ber.text_in(bytes) is some(text) => describe_text(part.attribute, text)
    :encoded(bytes) => "{part.attribute} (binary): {codec.hex(bytes)}"
  }
}

// A value is printed just as it is, unless some of it couldn't be seen that way.
fn describe_text(attribute: Str, text: Str) -> Text {
  if text.is_empty() { return "{attribute} (empty)" }

  if text.trim() == text and symbols.visible(text) == text {
    "{attribute}: {text}"
  } else {
    "{attribute} (escaped): {writing.write_path_value(:text(text))}"
  }
}
