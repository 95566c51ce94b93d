// Which events are told, and at what level of detail.
import server/scenarios
import ../main { distill, event_lines, refused, simple }

with scenarios

test "the band, the time and the purity are the student's choice" {
  expect distill(simple).stdout.contains("A plateau begins.")
  expect distill(simple, "--band 0.1 --hold 1m30s").stdout
    .contains("never stays within a band of 0.1 degrees Celsius for 1 minute 30 seconds")
  expect distill(simple, "--purity 61.5").stdout
    .contains("benzene in the drops falls below 61.5 percent")
}

test "one event can be heard by itself, if there is one" {
  expect distill(simple, "--event 2 --detail full").stdout.starts_with("Event 2 comes ")
  for number in [0, 4] {
    expect distill(simple, "--event {number}")
      == refused(2, "There is no event {number}. The events are numbered from 1 to 3.")
  }
}

test "the printed events are the same at every level, whatever flasks are changed" {
  headlines = event_lines(distill(simple).stdout)
  expect headlines.size == 3
  options =
    "--detail {each("full", "stages")} {each("", "--change-at-event 2 --change-at-time 1h")}"
  expect event_lines(distill(simple, options).stdout) == headlines
  expect event_lines(distill(simple, "{options} --event 2").stdout) == [headlines[1]]
}
