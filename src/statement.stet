// Splits a village file into statements, such as `tap School height=96 demand=0.2`.
import ./network { Finite, NonNegative, Positive }

// The form is what the user is shown, and also what a line is checked against.
pub table Keyword | form: Str {
  friction        | "friction factor=K flow=EXPONENT diameter=EXPONENT roughness=EXPONENT"
  pressure        | "pressure minimum=M"
  tank            | "tank NAME level=M"
  junction        | "junction NAME height=M"
  tap             | "tap NAME height=M demand=L/S"
  pipe            | "pipe NAME FROM TO length=M diameter=MM roughness=NUMBER"
  product         | "product NAME diameter=MM roughness=NUMBER price=PER-METRE"
  replace         | "replace PIPE PRODUCT"
  close           | "close PIPE"
  open            | "open PIPE"
  scale           | "scale demand=FACTOR"
  demand          | "demand TAP to=L/S"
  level           | "level TANK to=M"
  scenario        | "scenario NAME from=SCENARIO"
}

// It has exactly the names and the keys that its keyword's form has.
pub type Statement {
  line_number: Int,
  pub readonly keyword: Keyword,
  pub readonly names: List<Text>,
  values: Map<Text, Text>,
}

// A mistake has no line number if it's something that the file leaves out.
pub data Mistake { line_number: Int?, message: Text }

pub fn read_all(text: Str) -> List<Statement> {
  var statements = List<Statement>()
  with_line_feeds = text.trim_prefix("\u{feff}").replace("\r\n", "\n").replace("\r", "\n")
  for index, line in with_line_feeds.lines() {
    (content, _comment) = line.cut('#')
    if not content.is_blank() { statements.push(read_line(content, index + 1)) }
  }

  statements
}

fn read_line(line: Str, line_number: Int) -> Statement {
  words = line.words().list()
  if words.any(word => word.char_list().any(c => c.is_unsafe_to_print())) {
    fail Mistake { line_number, message: "there's a control character in this line" }
  }

  keyword = Keyword.from_name(words[0]) else {
    known = Keyword.all.map(keyword => keyword.name).join(", ")
    fail Mistake { line_number, message: "a line can't begin with {words[0]}, only with: {known}" }
  }

  var statement = Statement { line_number, keyword, names: [], values: Map() }
  for word in words[1..] {
    match word.cut('=') {
      (name, none) => statement.names.push(name)
      (key, some(value)) => {
        if statement.values.has(key) { fail statement.mistake("{key} is given twice") }
        statement.values[key] = value
      }
    }
  }

  if not statement.fits_form() { fail statement.mistake("expected: {keyword.form}") }
  statement
}

fn Statement.fits_form(self) -> Bool {
  parts = @keyword.form.words().list()
  keys = parts.filter(part => part.has('=')).map(part => part.cut('=').0)
  @names.size == parts.size - keys.size - 1
    and @values.size == keys.size
    and keys.all(key => @values.has(key))
}

pub fn Statement.mistake(self, take message: Text) -> Mistake {
  Mistake { line_number: @line_number, message }
}

pub fn Statement.value(self, key: Str) -> Str {
  @values.get(key) else panic("the key is in the keyword's form")
}

pub fn Statement.number(self, key: Str) -> Finite {
  number = @value(key).to_float() else fail @mistake("{key} has to be a number, such as 12.5")
  Finite.of(number) else panic("to_float only reads finite numbers")
}

pub fn Statement.positive(self, key: Str) -> Positive {
  Positive.of(@number(key)) else fail @mistake("{key} has to be more than 0")
}

pub fn Statement.non_negative(self, key: Str) -> NonNegative {
  NonNegative.of(@number(key)) else fail @mistake("{key} can't be negative")
}
