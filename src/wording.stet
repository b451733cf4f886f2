// The rules for what a technician may type as a lot's name, a test's label or a reason.
import unicode
import ./book { LotName }

pub type NewNames = List<NewName> where it.size > 0

// LotName is looser, since records may have names from before these rules.
type NewName = LotName
  where not has_space_at_an_end(it), "can't begin or end with white space",
    not has_control(it), "can't have a control character, such as a line break"

pub type OldNames = List<Text> where it.size > 0
pub type Labels = List<Label> where it.size > 0
type Label = Text where ends_in_number(it), "has to end in / and a test's number, as in oat/2"

fn ends_in_number(label: Str) -> Bool {
  label.cut_last('/').1 is some(number)
    and number != ""
    and number.bytes.all(byte => byte.is_digit())
}

pub fn has_space_at_an_end(text: Str) -> Bool { unicode.trim(text) != text }

pub fn has_control(text: Str) -> Bool {
  text.char_list()
    .any(c => unicode.category(c) is :control | :line_separator | :paragraph_separator)
}

pub fn is_long_option(word: Str) -> Bool { word.starts_with("--") and not word.has(' ') }
