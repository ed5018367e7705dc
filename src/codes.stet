// An ear tag's number or a place's code, in one spelling. Scanners print "982 000123456789" where
// people type "982000123456789", and those mustn't become two animals.
pub type Code { spelling: Text }

pub Code is Shown {
  fn text(self) -> Text { @spelling }
}

pub Code is FromText {
  misfit = "must have 1 to 32 letters and digits, which spaces or hyphens may separate"

  fn read(text: Str) -> Code? {
    spelling = text.replace(" ", "").replace("-", "").upper_ascii()
    is_valid =
      1 <= spelling.size <= 32 and spelling.bytes.all(byte => byte is 'A'..='Z' | '0'..='9')
    if is_valid { Code { spelling } } else { none }
  }
}

// The animals that a report or a visit names.
pub type Tags = List<Code> where 1 <= it.size <= 5000

pub fn distinct(tags: Tags) -> List<Text> { Set.of(tags.map(tag => tag.text())).keys() }

expect Code.read("982 000123456789")?.spelling == "982000123456789"
expect Code.read(" 3abcd123-xbc00001")?.spelling == "3ABCD123XBC00001"
expect Code.read("7".repeat(32)) is not none and Code.read("7".repeat(33)) is none
expect ["", " - ", "a/b", "é", "a\n"].all(text => Code.read(text) is none)
