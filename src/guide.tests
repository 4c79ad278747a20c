import ./helpers { say }
import ./session { Session }

test "the help says whose figure is from dusk, in its part on trust" {
  part = help.split_text("\n\n").first_where(text => text.starts_with("The squid's trust\n"))
  expect (part else panic("there's no such part")).contains(
    each(
      "status line",
      "trust 4/5",
      "as it is now",
      "the hunter see it as it was at dusk",
      "first flash",
      "trust was 4/5",
    )
  )
}

test "the help explains seasons" {
  var played = Session.for_season(27)
  answer = say(edit played, ["j", "help"])
  expect answer.contains(
    each("--season FILE", "5 nights", "wounds", "3 points", "  score ", "  rival ")
  )
}
