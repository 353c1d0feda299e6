// Follows one channel's range and zero correction, and decides which of its samples to trust.
import ./blocks { Marker, Range, Sample, full_scale }

// `is_switch` says that this is the first sample on its range. A limit's judge needs that, since
// only a switch excuses a settled clip. A switch usually shows as an unsettled reading, but if the
// settling time is 0 it's measured at once, and would look like any other sample.
pub data Value { microvolts: Int, range: Range, is_switch: Bool }

// A clipped sample's bound is how far the signal is known to have gone. It has none if it came
// before the settling time was up.
pub type Reading =
  | measured(Value)
  | clipped_low(bound: Value?)
  | clipped_high(bound: Value?)
  | unsettled
  | no_range

// What can happen to a channel. The claims below are about the whole history of these.
pub type Event = sample(Sample) | damage

pub type Channel {
  pub readonly settling: u8,
  pub readonly marker: Marker? = none,
  unsettled_left: u8 = 0,
  pub readonly history: ProofOnly<List<Event>> = proof_only([]),
}
  claim @marker == marker_in_force(@history)
  claim if @marker is not none {
    @unsettled_left == max(@settling - samples_on_range(@history), 0)
  }

// The latest marker, unless damage has come since.
pub spec fn marker_in_force(history: [Event]) -> Marker? {
  some(:sample(latest)) = history.last() else return none
  latest.marker else marker_in_force(history[..history.size - 1])
}

spec fn range_in_force(history: [Event]) -> Range? { marker_in_force(history)?.range }

// How many of the latest samples in a row are known to be on the range that's now in force.
pub spec fn samples_on_range(history: [Event]) -> Int {
  claim 0 <= result <= history.size

  if range_in_force(history) is none { return 0 }
  earlier = history[..history.size - 1]
  if range_in_force(earlier) == range_in_force(history) { samples_on_range(earlier) + 1 } else { 1 }
}

// What should be made of the last sample in `history`.
pub spec fn latest_reading(history: [Event], settling: u8) -> Reading {
  some(:sample(sample)) = history.last() else return :no_range
  marker = marker_in_force(history) else return :no_range
  microvolts = (sample.count - marker.zero) * marker.range.microvolts_per_count
  value = Value { microvolts, range: marker.range, is_switch: samples_on_range(history) == 1 }
  match (sample.count, samples_on_range(history) > settling) {
    (-2047, true) => :clipped_low(value)
    (-2047, false) => :clipped_low(none)
    (2047, true) => :clipped_high(value)
    (2047, false) => :clipped_high(none)
    (_, true) => :measured(value)
    (_, false) => :unsettled
  }
}

pub fn Channel.new(settling: u8) -> Channel {
  claim result.settling == settling and result.history.is_empty()

  Channel { settling }
}

// Damage may have hidden a marker, so the range is forgotten.
pub fn Channel.note_damage(edit self) {
  claim @history == old @history + [:damage] and @settling == old @settling
  claim @marker is none

  @marker = none
  @history = proof_only(@history + [:damage])
}

pub fn Channel.read(edit self, sample: Sample) -> Reading {
  claim @history == old @history + [:sample(sample)] and @settling == old @settling
  claim result == latest_reading(@history, @settling)

  // A sample is measured exactly when it has a range, is inside the limits, and has settled.
  claim (result is :no_range) == (marker_in_force(@history) is none)
  claim (result is :clipped_low(_)) == (result is not :no_range and sample.count == -2047)
  claim (result is :clipped_high(_)) == (result is not :no_range and sample.count == 2047)
  claim (result is :measured(_))
    == (samples_on_range(@history) > @settling and -2047 < sample.count < 2047)

  claim if result is :clipped_low(bound) | :clipped_high(bound) {
    (bound is not none) == (samples_on_range(@history) > @settling)
  }

  claim if result is :measured(value) | :clipped_low(some(value)) | :clipped_high(some(value)) {
    marker_in_force(@history) is some(marker)
      and value.range == marker.range
      and value.microvolts == (sample.count - marker.zero) * marker.range.microvolts_per_count
  }

  @history = proof_only(@history + [:sample(sample)])
  is_switch = sample.marker is some(stated) and stated.range != @marker?.range
  if is_switch { @unsettled_left = @settling }
  if sample.marker is not none { @marker = sample.marker }

  marker = @marker else return :no_range
  is_settled = @unsettled_left == 0
  if not is_settled { @unsettled_left -= 1 }

  microvolts = (Int(sample.count) - marker.zero) * marker.range.microvolts_per_count
  value = Value { microvolts, range: marker.range, is_switch }
  bound: Value? = if is_settled { value } else { none }
  if sample.count == -full_scale { return :clipped_low(bound) }
  if sample.count == full_scale { return :clipped_high(bound) }
  if is_settled { :measured(value) } else { :unsettled }
}

// The harm that a wrong range would do: a value is never worked out from a marker that's older than
// some damage, or than another marker.
pub proof fn marker_is_never_stale(history: [Event]) {
  claim if marker_in_force(history) is some(marker) {
    any at in 0..history.size {
      history[at] is :sample(stating)
        and stating.marker == marker
        and every later in at + 1..history.size {
          history[later] is :sample(sample) and sample.marker is none
        }
    }
  }

  if not history.is_empty() { marker_is_never_stale(history[..history.size - 1]) }
}

// The harm that a wrong count would do: there's no damage among the samples that count toward
// settling, and none of them is on another range.
pub proof fn settling_is_undisturbed(history: [Event]) {
  claim every at in history.size - samples_on_range(history)..history.size {
    history[at] is :sample(_) and range_in_force(history[..at + 1]) == range_in_force(history)
  }

  if not history.is_empty() { settling_is_undisturbed(history[..history.size - 1]) }
}
