// Reads the reports of `suggest` and `plan`, for the commands' tests.
import ./plan { Choices }
import ./village { Village }

pub fn lines_with(output: Str, words: Str) -> List<Text> {
  output.lines().filter(line => line.contains(words)).map(line => copy line)
}

// The pipe and the product in each row of the report's table of replacements.
pub fn listed_in(output: Str) -> List<(Text, Text)> {
  var listed = List<(Text, Text)>()
  lines = output.lines()
  header = lines.find_where(line => line.starts_with("Pipe ")) else return listed
  for line in lines[header + 1..] {
    [pipe, product, _, ..] = line.words().list() else break
    listed.push((pipe, product))
  }

  listed
}

pub fn choices_in(output: Str, whole: Village) -> Choices {
  Map.of(listed_in(output), ((pipe, name)) => {
    (pipe, whole.products.find_where(product => product.name == name) else panic("it's on sale"))
  })
}
