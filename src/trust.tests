import ./creatures { Action, Trio }
import ./helpers { acts, at, playing, say, staged, to }
import ./senses
import ./session { night_of }
import ./world { World }

// What a squid with this much trust makes of these turns.
fn watch(start: World, turns: [Trio<Action>], level: Level = 3) -> Trust {
  var trust = Trust.new(level), now = start
  for actions in turns {
    now = now.after(actions)
    trust.learn(senses.perceive(now, :squid))
  }

  trust
}

fn Trust.summary(self) -> (Int, List<Verdict?>) { (@level, @alarms.map(alarm => alarm.verdict)) }

test "a false alarm costs two points once the squid has gone to look, and only once" {
  start = staged("h5", "a1", "h9")
  expect watch(start, [acts(:flash)]).summary() == (3, [none])
  expect watch(start, [acts(:flash), acts(squid: to("h7"))]).summary() == (3, [none])
  expect watch(start, [acts(:flash), acts(squid: to("h6")), acts(), acts()]).summary()
    == (1, [:false_alarm])
}

test "finding the hunter at an alarm earns a point, up to the highest" {
  (before, after) = each((0, 1), (3, 4), (5, 5))
  turns = [acts(:flash), acts(squid: to("g6"))]
  expect watch(staged("h5", "g5", "g9"), turns, before).summary() == (after, [:borne_out])
}

test "a flash that showed no hunter is borne out if the squid comes near and feels one" {
  var played = playing("hunter", 1885)
  _ = say(edit played, ["auto"; 7])
  now = night_of(played).now.truth
  expect now.place(:squid) == at("m5") and now.place(:hunter) == at("l2")
  expect now.wakes.hunter == :violent
  expect played.respond("reveal").contains("""
    Turn 5: a flash at p5 showed no hunter. The squid came, and found the hunter.
    The squid's trust went from 4 to 5 out of 5.
    """)
}

test "an honest alarm isn't blamed when the hunter gets away" {
  turns = [acts(:flash), acts(hunter: to("d4")), acts(squid: to("h6"))]
  expect watch(staged("h5", "e5", "h9"), turns).summary() == (3, [:missed])
}

test "an alarm that the squid never visits changes nothing, true or false" {
  start = staged("h5", each("f5", "a1"), "h9")
  expect watch(start, [acts(:flash)] + List.filled(6, acts())).summary() == (3, [:unobserved])
}

test "the squid has five turns to check an alarm" {
  (waits, expected) = each((4, Verdict.false_alarm), (5, Verdict.unobserved))
  turns = [acts(:flash)] + List.filled(waits, acts()) + [acts(squid: to("h6"))]
  expect watch(staged("h5", "a1", "h9"), turns).alarms[0].verdict == expected
}

test "two false alarms are both counted, and trust stops at zero" {
  turns = [acts(:flash), acts(:flash), acts(squid: to("h6"))]
  expect watch(staged("h5", "a1", "h9"), turns).summary() == (0, [:false_alarm, :false_alarm])
}

test "the less it trusts, the nearer an alarm has to be" {
  (level, calls) = each((0, 0), (1, 0), (2, 1))
  expect watch(staged("h3", "a1", "h9"), [acts(:flash)], level).calls(at("h9"), 1).size == calls
}
