import cli
import ./warping { StretchLimit }

pub type Percent = Int where 0 <= it <= 100
pub type SampleCount = Int where it >= 1
pub type MissedCount = Int where it >= 0

// How far a run may differ from the accepted ones.
pub data Tolerances {
  margin: Percent = 2,        // how far memory may be above the band
  margin_kib: Size = 256,     // the smallest margin for memory
  sustain: SampleCount = 3,   // how many samples in a row above the band fail a run
  shortfall: Percent = 1,     // how many fewer bytes than an accepted run it may process
  stretch: StretchLimit = 3,  // the most samples that one sample may be matched with
  slack: Size = 2,            // how many samples sooner or later a change may come
  drift: Percent = 5,         // how much of the work may lie between matched samples
  missed: MissedCount = 2,    // how many samples in a row the recorder may have missed
}

pub Tolerances is cli.Cli {
  margin as "--margin PERCENT"
  margin_kib as "--margin-kib KIB"
  sustain as "--sustain SAMPLES"
  shortfall as "--shortfall PERCENT"
  stretch as "--stretch SAMPLES"
  slack as "--slack SAMPLES"
  drift as "--drift PERCENT"
  missed as "--missed SAMPLES"
}
