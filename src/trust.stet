// The squid's trust in alarms, which it learns from its own percepts alone.
import ./percept { Percept, light_radius, touch_radius }
import ./sea { Cell, Turn }

pub const highest = 5
pub const first_level = 4
pub const cells_per_level = 4
pub const turns_to_judge = 5  // After this, there's no telling what an alarm was about.
const turns_to_answer = 6     // How many turns after its flash an alarm still draws the squid.

pub type Level = Int where 0 <= it <= highest

pub table Verdict | change: Int {
  borne_out       | 1   // The squid came near, and found the hunter.
  missed          | 0   // It reached the spot, and didn't sense the hunter that the light showed.
  false_alarm     | -2  // It reached the spot, and neither the light nor its senses found a hunter.
  unobserved      | 0   // It didn't get there in time.
}

pub data Alarm { turn: Turn, site: Cell, showed_hunter: Bool, verdict: Verdict? = none }

pub type Trust { pub readonly level: Level, pub readonly alarms: List<Alarm> = [] }

pub fn Trust.new(level: Level = first_level) -> Trust { Trust { level } }

// How far the squid will swim for an alarm.
pub fn Trust.range(self) -> Int { @level * cells_per_level }

// The alarms that the squid is willing to answer from this place in the next turn, oldest first. It
// judges an alarm before it has caught the hunter, so only a false one stops calling early.
pub fn Trust.calls(self, place: Cell, turn: Turn) -> List<Alarm> {
  claim if @level == 0 { result.is_empty() }
  claim every alarm in result { place.distance(alarm.site) <= 4 * @level }
  claim every alarm in result { turn - alarm.turn <= 5 and alarm.verdict != :false_alarm }
  claim every alarm in @alarms {
    if turn - alarm.turn <= 5
        and alarm.verdict != :false_alarm
        and @level > 0
        and place.distance(alarm.site) <= 4 * @level {
      result.has(alarm)
    }
  }

  if @level == 0 { return [] }
  next_turn = turn + 1
  @alarms.filter(
    alarm => next_turn - alarm.turn <= turns_to_answer
      and alarm.verdict != :false_alarm
      and place.distance(alarm.site) <= @range()
  )
}

fn finds_hunter(seen: Percept, site: Cell) -> Bool {
  match seen.contacts.hunter {
    :nothing => false
    :toward(_) => true
    :at(cell) => site.distance(cell) <= light_radius + touch_radius
  }
}

// Returns none while the outcome is still open.
fn judge(alarm: Alarm, seen: Percept) -> Verdict? {
  if seen.turn - alarm.turn > turns_to_judge { return :unobserved }
  distance = seen.place().distance(alarm.site)
  if distance <= light_radius and finds_hunter(seen, alarm.site) { return :borne_out }
  if distance > touch_radius { return none }
  if alarm.showed_hunter { :missed } else { :false_alarm }
}

fn new_alarms(seen: Percept) -> List<Alarm> {
  claim result.size == if seen.flash is none { 0 } else { 1 }
  claim every alarm in result {
    seen.flash == alarm.site
      and alarm.turn == seen.turn
      and alarm.verdict is none
      and alarm.showed_hunter
        == (seen.contacts.hunter is :at(cell) and alarm.site.distance(cell) <= 3)
  }

  site = seen.flash else return []
  showed_hunter = seen.contacts.hunter is :at(cell) and percept.is_lit(site, cell)
  [Alarm { turn: seen.turn, site, showed_hunter }]
}

// The alarm is recent, and the squid is within this distance of it.
pub spec fn is_at_hand(alarm: Alarm, seen: Percept, distance: Int) -> Bool {
  seen.turn - alarm.turn <= 5 and seen.place().distance(alarm.site) <= distance
}

spec fn is_attended(alarm: Alarm, seen: Percept, distance: Int) -> Bool {
  alarm.verdict is none and is_at_hand(alarm, seen, distance)
}

// The squid feels the hunter's wake, or knows that it's in or beside the alarm's light.
spec fn senses_hunter(alarm: Alarm, seen: Percept) -> Bool {
  seen.contacts.hunter is :toward(_)
    or (seen.contacts.hunter is :at(cell) and alarm.site.distance(cell) <= 4)
}

spec fn is_borne_out(alarm: Alarm, seen: Percept) -> Bool {
  is_attended(alarm, seen, 3) and senses_hunter(alarm, seen)
}

spec fn is_found_false(alarm: Alarm, seen: Percept) -> Bool {
  is_attended(alarm, seen, 1) and not alarm.showed_hunter and not senses_hunter(alarm, seen)
}

proof fn changes_add_up(alarms: [Alarm], seen: Percept) {
  claim alarms
      .filter(alarm => alarm.verdict is none)
      .sum(alarm => judge(alarm, seen)?.change else 0)
    == alarms.count(alarm => is_borne_out(alarm, seen))
      - 2 * alarms.count(alarm => is_found_false(alarm, seen))

  if alarms.size > 0 { changes_add_up(alarms[..alarms.size - 1], seen) }
}

pub fn Trust.learn(edit self, seen: Percept) {
  spec known = old @alarms + new_alarms(seen)
  spec borne_out = known.count(alarm => is_borne_out(alarm, seen))
  spec found_false = known.count(alarm => is_found_false(alarm, seen))

  // Trust gains 1 for each alarm that's borne out, and loses 2 for each that's found false.
  claim @level == max(0, min(5, old @level + borne_out - 2 * found_false))

  // So it rises only if the squid is at the scene of an alarm, and finds the hunter. That follows
  // from the formula, but the proof of `Night.advance` needs it spelled out.
  claim if @level > old @level {
    seen.contacts.hunter != :nothing and known.any(alarm => is_attended(alarm, seen, 3))
  }

  // Alarms come only from flashes, are remembered as they were seen, and are judged just once.
  claim @alarms.size == known.size
  claim every index, alarm in known {
    @alarms[index] == Alarm { ..alarm, verdict: alarm.verdict else @alarms[index].verdict }
  }

  claim every index, alarm in known {
    if is_attended(alarm, seen, 1) { @alarms[index].verdict is not none }
  }

  // The verdict that's kept, which the player is told, is the one that moved the trust.
  claim every index, alarm in known {
    if alarm.verdict is none {
      (@alarms[index].verdict == :borne_out) == is_borne_out(alarm, seen)
        and (@alarms[index].verdict == :false_alarm) == is_found_false(alarm, seen)
    }
  }

  alarms = @alarms + new_alarms(seen)
  open = alarms.filter(alarm => alarm.verdict is none)
  change = open.sum(alarm => judge(alarm, seen)?.change else 0)
  proof changes_add_up(alarms, seen)
  prove change == borne_out - 2 * found_false
  @level = (@level + change).clamp(0, highest)
  @alarms = alarms.map(alarm => Alarm { ..alarm, verdict: alarm.verdict else judge(alarm, seen) })
}

// Lets other modules' claims name what `learn` does.
pub fn Trust.having_learned(self, seen: Percept) -> Trust {
  claim if result.level > @level {
    any alarm in result.alarms { is_at_hand(alarm, seen, 3) }
  }

  claim if result.level < @level {
    any alarm in result.alarms { is_at_hand(alarm, seen, 1) and not alarm.showed_hunter }
  }

  var after = self
  after.learn(seen)

  after
}
