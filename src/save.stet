// What a steerer saves, and the bytes that hold it.

import bytes { Bytes }
import ./envelope
import ./estimate { Estimate }
import ./history { Oscillator }
import ./settings { BadSetting, max_sources }
import ./source { Source, believes_only_answerers }
import ./timeline { Timeline }

// Why a restore was refused.
pub type Refusal =
  | bad_setting(BadSetting)
  | negative_doubt
  // The bytes are damaged, or never were a save.
  | not_a_save

pub type Kept = only_drift | everything

pub type Save {
  pub readonly oscillator: Oscillator,
  // This is as of the save's reading. It's none if that reading showed a disturbance.
  pub readonly timeline: Timeline?,
  pub readonly sources: List<Source>,
  pub readonly estimate: Estimate,
} where sources.size <= max_sources
  // These hold of any steerer, and bytes that break them aren't a save.
  claim not @estimate.rests_on_outvoted(@sources)
  claim believes_only_answerers(@sources) and @estimate.follows_believed(@sources)
  claim if @timeline is some(timeline) { @estimate.was_made_by(timeline.uptime) }

Save is Bytes

pub fn Save.new(
  take oscillator: Oscillator,
  timeline: Timeline?,
  take sources: List<Source>,
  take estimate: Estimate,
) -> Save {
  proved require sources.size <= max_sources and not estimate.rests_on_outvoted(sources)
  proved require believes_only_answerers(sources) and estimate.follows_believed(sources)
  proved require if timeline is some(saved) { estimate.was_made_by(saved.uptime) }

  Save { oscillator, timeline, sources, estimate }
}

pub fn Save.to_bytes(self) -> List<u8> {
  claim Save.from_bytes(result) is some(save) and identical(save, self)

  envelope.wrap(bytes.encode(self))
}

pub fn Save.from_bytes(stored: [u8]) -> Save? {
  claim if envelope.unwrap(stored) is none { result is none }

  bytes.try_decode<Save>(try envelope.unwrap(stored))
}
