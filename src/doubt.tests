// Harm to a capture may cost a fish its measurements, but it mustn't go unseen or settle a doubt.
import ./capture { Capture }
import ./pairing

const fish_a = "985.000000000001"
const fish_b = "985.000000000002"

fn read_lines(lines: [Text]) -> Capture {
  var input = Capture(2m)
  for line in lines { input.add_line(line) }
  input
}

test "any two lines that run together are reported, and leave the next weight in doubt" {
  body = each(fish_a, "250 g", "US,+00261.0  g", "TANK 1", "# torn fin", "# 2027-01-07 08:00 began")
  first = "{each("", "2027-01-07 08:00:00 ")}{body}"
  time = each("2027-01-07 08:00:01", "2027-01-08 08:00:00")
  second = "{time} {each(fish_a, "250 g", "281 mm", "TANK 2")}"
  input = read_lines([first + each("", " ", "\r") + second, "{time} {fish_b}", "{time} 198 g"])
  expect input.problems.map(problem => problem.line) == [1]
  expect pairing.pair(input.events).uncertain.size == 1
}
