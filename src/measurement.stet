// One comparison of two clocks on one counter, and the rule for when its reading may be used.
// Every time is a Duration since the campaign began.

pub data Interval { start: Duration, end: Duration }

// A counter that's connected to a pair reads how far `to` is ahead of `from`.
pub data Pair { from: Text, to: Text }

// One counter's job in a round.
pub data Leg { counter: Text, pair: Pair }

// What a counter answers. The interval is the one that it covered, whichever it was asked for.
pub data Sample { interval: Interval, difference_ps: Int }

// What a switch answers: the pair that it connects, and when its contacts last moved.
pub data Position { pair: Pair, moved_at: Duration }

// A sample that may be used. Other modules can only get one from `admit`.
pub type Reading {
  pub readonly leg: Leg,
  pub readonly interval: Interval,
  pub readonly raw_ps: Int,                // what the counter answered
  pub readonly difference_ps: Difference,  // the same, less its zero if it has been corrected
  pub readonly settled_at: Duration,
}
  claim @settled_at <= @interval.start

// Any Int minus any other.
pub type Difference = i128 where -0xffff_ffff_ffff_ffff <= it <= 0xffff_ffff_ffff_ffff

pub fn Reading.corrected(self, zero_ps: Int) -> Reading {
  claim result.difference_ps == @raw_ps - zero_ps
  claim result.raw_ps == @raw_ps and result.leg == @leg and result.interval == @interval

  Reading { ..self, difference_ps: i128(@raw_ps) - zero_ps }
}

pub table Problem | message: Str {
  switch_failed   | "the switch failed"
  wrong_pair      | "discarded: the switch wasn't on this pair"
  settling        | "discarded: the switch was settling"
  counter_failed  | "the counter didn't respond"
  no_signal       | "no signal"
  out_of_range    | "the difference is beyond the counter's range"
  late            | "discarded: the reading was late"  // only in zeroing
  interrupted     | "cut off by the end of the campaign"
}

pub type Outcome = usable(Reading) | lost(Problem)

pub data Measurement { leg: Leg, outcome: Outcome }

pub spec fn Measurement.is_corrected_by(self, zero_ps: Int) -> Bool {
  if @outcome is :usable(reading) {
    reading.difference_ps == reading.raw_ps - zero_ps
  } else {
    true
  }
}

pub fn Measurement.corrected(self, zeros: Map<Text, Int>) -> Measurement {
  if @outcome is :usable(reading) and zeros.get(@leg.counter) is some(zero_ps) {
    return Measurement { leg: @leg, outcome: :usable(reading.corrected(zero_ps)) }
  }

  self
}

// Decides whether a sample may be used. Ask the switch for `position` after the sample has arrived,
// so that it shows any move during the interval, such as a bounce or a command that came late.
pub fn admit(leg: Leg, sample: Sample, position: Position, settle: Duration) -> Outcome {
  claim (result is :usable(_))
    == (position.pair == leg.pair and position.moved_at + settle <= sample.interval.start)
  claim if result is :usable(reading) {
    reading.leg == leg
      and reading.interval == sample.interval
      and reading.raw_ps == sample.difference_ps
      and reading.difference_ps == sample.difference_ps
  }

  // No instant of a reading falls in the time that the switch took to settle.
  claim if result is :usable(reading) {
    every instant: Duration {
      if position.moved_at <= instant < position.moved_at + settle {
        not (reading.interval.start <= instant <= reading.interval.end)
      }
    }
  }

  if position.pair != leg.pair { return :lost(:wrong_pair) }
  settled_at = position.moved_at + settle
  if sample.interval.start < settled_at { return :lost(:settling) }
  :usable(Reading {
    leg,
    interval: sample.interval,
    raw_ps: sample.difference_ps,
    difference_ps: sample.difference_ps,
    settled_at,
  })
}
