// Keeps one channel's minimum and maximum, and counts the samples that were left out of them.
import ./channel { Reading, Value }

pub data Peak { value: Value, frame: Size }

pub type Peaks {
  pub readonly minimum: Peak? = none,
  pub readonly maximum: Peak? = none,
  pub readonly measured: Int = 0,
  pub readonly clipped_low: Int = 0,
  pub readonly clipped_high: Int = 0,
  pub readonly unsettled: Int = 0,
  pub readonly no_range: Int = 0,

  // Every reading that was added, with its frame.
  pub readonly added: ProofOnly<List<(Size, Reading)>> = proof_only([]),
}
  // A peak is always a measured reading, and never a clipped or unsettled one.
  claim if @minimum is some(peak) { @added.has((peak.frame, :measured(peak.value))) }
  claim if @maximum is some(peak) { @added.has((peak.frame, :measured(peak.value))) }

  // No measured reading is outside the peaks.
  claim every entry in @added {
    if entry.1 is :measured(value) {
      @minimum is some(low)
        and @maximum is some(high)
        and low.value.microvolts <= value.microvolts <= high.value.microvolts
    }
  }

  // Of equal peaks, the one that was added first is kept.
  claim if @minimum is some(low) { is_first_of_its_value(low, @added) }
  claim if @maximum is some(high) { is_first_of_its_value(high, @added) }

  claim @measured == @added.count(entry => entry.1 is :measured(_))
  claim @clipped_low == @added.count(entry => entry.1 is :clipped_low(_))
  claim @clipped_high == @added.count(entry => entry.1 is :clipped_high(_))
  claim @unsettled == @added.count(entry => entry.1 is :unsettled)
  claim @no_range == @added.count(entry => entry.1 is :no_range)

spec fn is_first_of_its_value(peak: Peak, added: [(Size, Reading)]) -> Bool {
  any at in 0..added.size {
    added[at] == (peak.frame, :measured(peak.value)) and every earlier in 0..at {
      if added[earlier].1 is :measured(value) { value.microvolts != peak.value.microvolts }
    }
  }
}

pub fn Peaks.new() -> Peaks {
  claim result.added.is_empty()

  Peaks {}
}

// A tie goes to the reading that was added first.
pub fn Peaks.add(edit self, frame: Size, reading: Reading) {
  claim @added == old @added + [(frame, reading)]

  @added = proof_only(@added + [(frame, reading)])
  match reading {
    :measured(value) => {
      @measured += 1
      if @minimum is not some(low) or value.microvolts < low.value.microvolts {
        @minimum = Peak { value, frame }
      }

      if @maximum is not some(high) or value.microvolts > high.value.microvolts {
        @maximum = Peak { value, frame }
      }
    }
    :clipped_low(_) => @clipped_low += 1
    :clipped_high(_) => @clipped_high += 1
    :unsettled => @unsettled += 1
    :no_range => @no_range += 1
  }
}
