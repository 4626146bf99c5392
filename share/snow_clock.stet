// Dating prints by the snow. The snowfalls cut a winter into spells, each of which runs from the
// end of one snowfall to the end of the next. Two tracks are the same age if they were made in the
// same spell.
import json { Json }
import time
import ./answers { Prints }

pub data Snowfall { began: Moment, stopped: Moment }
  where began < stopped, "The snow has to stop after it begins."

pub Snowfall is Json

pub fn Snowfall.overlaps(self, other: Snowfall) -> Bool {
  @began <= other.stopped and other.began <= @stopped
}

// A winter's first spell has no `since`, and its latest has no `until`.
pub data Spell { since: Moment?, until: Moment? }

// The snowfalls may be in any order.
pub fn spell_at(snowfalls: [Snowfall], moment: Moment) -> Spell {
  // The moment is in the spell, and no snowfall stopped inside it.
  claim if result.since is some(since) { since <= moment }
  claim if result.until is some(until) { moment < until }
  claim every fall in snowfalls { is_outside(result, fall.stopped) }

  var spell = Spell { since: none, until: none }
  for fall in snowfalls {
    if fall.stopped <= moment {
      if (spell.since else fall.stopped) <= fall.stopped { spell.since = fall.stopped }
    } else if fall.stopped <= (spell.until else fall.stopped) {
      spell.until = fall.stopped
    }
  }

  spell
}

spec fn is_outside(spell: Spell, moment: Moment) -> Bool {
  (spell.since is some(since) and moment <= since)
    or (spell.until is some(until) and until <= moment)
}

// There's one more spell than there are snowfalls. The oldest has to come first.
pub fn spells(snowfalls: [Snowfall]) -> List<Spell> {
  first = Spell { since: none, until: snowfalls.first()?.stopped }
  [first] + snowfalls.map(fall => spell_at(snowfalls, fall.stopped))
}

// The spell in which prints were made. Snowed-in prints are taken to be from just before the
// latest snow, since two snowfalls would have buried them. If no snow had fallen, they have no age.
pub fn age_of(snowfalls: [Snowfall], prints: Prints, seen_at: Moment) -> Spell? {
  // Clean prints are newer than every snowfall that had stopped by the time they were seen.
  claim if prints is :clean {
    result is some(spell) and every fall in snowfalls {
      if fall.stopped <= seen_at { spell.since is some(since) and fall.stopped <= since }
    }
  }

  // No prints are dated to after they were seen.
  claim if result?.since is some(since) { since <= seen_at }

  if prints is :clean { return spell_at(snowfalls, seen_at) }
  latest = try snowfalls.filter(fall => fall.began <= seen_at).max_by(fall => fall.began)
  spell_at(snowfalls, latest.began)
}

// A winter runs from July to June, and goes by the year in which it begins.
pub fn winter_of(moment: Moment) -> Int {
  day = time.date(moment)
  if day.month >= 7 { day.year } else { day.year - 1 }
}

pub fn in_winter(snowfalls: [Snowfall], winter: Int) -> List<Snowfall> {
  snowfalls.filter(fall => winter_of(fall.stopped) == winter)
}
