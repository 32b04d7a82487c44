// The days that the tests of several topics run.

pub const monday = """
  # Monday
  material shelves 10
  material brackets 4

  job van bob: shelves +5
  job cafe ann after van: shelves -12, brackets -4
  job bank cat after cafe: shelves -4, brackets -1
  job polish bob after bank: shelves -1
  job kiosk bob: shelves -3
  fail cafe shelves prepare cut-off
  """

pub const lone_cafe = "material shelves 10\njob cafe ann: shelves -4\n"

// Eight crews do 200 jobs, each of which has 10 ms. A commit takes over 20.
pub fn rushed_day() -> Text {
  var text = ""
  for n in 0..4 { text.add("material m{n} 1000\n") }
  for n in 0..200 {
    text.add("job j{n} c{n % 8}: m{n % 4} -1, m{(n + 1) % 4} -1\ndeadline j{n} 10ms\n")
  }

  text
}
