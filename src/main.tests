// Runs the real main, and the real C library, on a fake disk. The tests here span several commands.
// Each command's own are in a file such as solve_command.tests.
import ./models { model_warnings }
import ./printed { lines_with, listed_in }
import ./samples { hazen_williams }
import ./villages { price_list, random_seasons, school_spur, two_tanks }

with main

// Runs the command on a file named v, which holds `two_tanks` and then `more`.
pub fn run_on(command: Str, more: Str = "") -> u8 { run_on_file(command, "{two_tanks}\n{more}") }

pub fn run_on_file(command: Str, text: Str) -> u8 {
  Fs.files["v"] = copy text.bytes
  Env.arguments = command.words().map(word => "{word}")
  main()
}

pub fn output_of(command: Str, text: Str) -> Text {
  Stdout.out.clear()
  expect run_on_file(command, text) == 0
  Stdout.out.utf8_lossy()
}

// Thousands of solves would spend most of their time calling into C's sandbox.
pub data StetPowers {}

pub StetPowers is Glibc {
  fn pow(self, bases: [F64], exponent: F64) -> List<F64> { bases.map(base => base.pow(exponent)) }
}

// Mistakes in the input.

test "a mistake is reported with its file and line" {
  expect run_on("solve v", "close Tap") == 2
  expect run_on("solve nowhere") == 2
  expect Log.lines
    == ["balancer: v:8: no pipe above is named Tap", "balancer: nowhere: no such file or folder"]
}

test "a mistake's line number counts blank lines and comments" {
  text = """
    {hazen_williams}
    pressure minimum=7
    tank Spring level=130

    # The school comes next.
    tap School height=115 demand=0.3
    pipe Main Spring Shcool length=400 diameter=25 roughness=140
    """
  expect run_on_file("compare v", text) == 2 and Stdout.out == ""
  expect Log.lines == ["balancer: v:7: no tank, junction or tap above is named Shcool"]
}

test "a line that's missing is reported with the file alone" {
  Fs.files["empty"] = []
  expect run_on("solve empty") == 2
  expect Log.lines[0].starts_with("balancer: empty: a line is missing: friction")
}

test "only plan takes a contingency" {
  command = each("solve", "loops", "compare", "suggest")
  expect run_on_file("{command} v --contingency 10", school_spur) == 2 and Stdout.out == ""
  expect Log.lines[0].contains("--contingency")
}

// Networks that aren't solved.

test "no command prints figures for a network that isn't solved" {
  command = each("solve", "loops", "suggest")
  trouble = each("close In\nclose Out", "level High to=1e300")
  expect run_on("{command} v", "{price_list}\n{trouble}") == 1 and Stdout.out == ""
  expect Log.lines.size == 1 and Log.lines[0].starts_with("balancer: not solved: ")
}

test "a wrong power from C stops the advice, in whichever scenario it comes" {
  command = each("suggest v -s base", "plan v -s base")
  more = "{price_list}\nclose Out\nlevel High to=93.5\nscenario low from=base\nlevel High to=93.2"
  expect run_on(command, more) == 0
  Stdout.out.clear()
  answers = Glibc.pow.calls.filter_map(call => call.result)
  for at, answer in answers {
    for earlier in answers[..at] { Glibc.pow.answer_next(copy earlier) }
    Glibc.pow.answer_next(answer + [1.0])
    expect run_on(command, more) == 1 and Stdout.out == ""
  }
}

// Harm in other scenarios, which `suggest` and `plan` both warn of.

test "a scenario that only the change leaves unsolved is named" {
  // In flood, the head at Well is within what can be checked for Vast, and not for Wide.
  more = """
    close Out
    level High to=93.5
    product Wide diameter=2000 roughness=1 price=30
    product Vast diameter=4000 roughness=1 price=90
    scenario flood from=base
      replace In Vast
      demand Well to=500000
    """
  (command, subject) = each(("suggest", "In in Wide"), ("plan", "This plan"))
  expect run_on("{command} v -s base", more) == 0
  expect Stdout.out.ends_with("\n\n{subject} would leave flood unsolved\n")
}

test "in any village, advice names just the places that it would harm in other scenarios" (
  seed: u32,
  choice: u8,
) with Glibc = StetPowers {} {
  set_time_limit(120s)
  text = random_seasons(seed)
  names = Village.read(text).scenarios.keys().filter(name => name != "burst")
  name = names[Int(choice) % names.size]

  ranked = output_of("suggest v -s {name}", text)
  expect lines_with(ranked, " would harm ") == listed_in(ranked).flat_map(((pipe, product)) => {
    model_warnings(text, name, "{pipe} in {product}", [(pipe, product)])
  })

  planned = output_of("plan v -s {name}", text)
  expect lines_with(planned, " would harm ")
    == model_warnings(text, name, "This plan", listed_in(planned))
}
