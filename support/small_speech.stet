// Speeches of just two numbers, for the scripts and benchmarks that need millions.
import reorder { Record, Value }

// A speech's source is its session, its chamber or its speaker.
pub type Field = source | time
pub data Speech { source: Int = 0, time: Int }

pub Speech is Record {
  Field = Field
  is_shareable = true

  fn value(self, field: Field) -> Value {
    match field {
      :source => :int(@source)
      :time => :int(@time)
    }
  }
}

// A speech that doesn't say `is_shareable`, so that only one core reads or moves it.
pub data UnsharedSpeech { speech: Speech }

pub UnsharedSpeech is Record {
  Field = Field

  fn value(self, field: Field) -> Value { @speech.value(field) }
}

pub fn unshared(speeches: [Speech]) -> List<UnsharedSpeech> {
  speeches.map(speech => UnsharedSpeech { speech })
}
