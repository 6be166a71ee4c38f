// A made-up archive of speeches, for the benchmarks.
import random
import reorder { Record, SortKey, Value }

const speeches_per_session = 50_000
const members = 650
const sitting_days = 160

pub type Field = session | speaker | date | words

pub data Speech { session: Int, speaker: Text, date: Int, subject: Text, words: Int }

pub Speech is Record {
  Field = Field
  is_shareable = true

  fn value(self, field: Field) -> Value {
    match field {
      :session => :int(@session)
      :speaker => :text(@speaker)
      :date => :int(@date)
      :words => :int(@words)
    }
  }
}

pub fn up(field: Field) -> SortKey<Field> { SortKey.ascending(field) }

pub fn down(field: Field) -> SortKey<Field> { SortKey.descending(field) }

// Each is 10 to 30 bytes, and many start alike.
fn member_names() -> List<Text> {
  surnames = [
    "Burke", "Cavendish", "Cavendish-Bentinck", "Fitzgerald", "Fitzwilliam", "Gladstone",
    "Grenville", "MacDonald", "MacDougall", "Montagu-Douglas", "Montgomery", "Walpole",
    "Wilberforce",
  ]
  given = [
    "Ann", "Anthony", "Charles", "Charity", "Edmund", "Edward", "Mary", "Martin", "Will", "William",
  ]
  List.filled_by(
    members,
    n => "{surnames[n % 13]}, {given[n / 13 % 10]} {Char(u8('A' + n / 130))}.",
  )
}

// In order of session, speaker and date, and laid out in memory as reading a sorted file would.
pub fn made_up_archive(count: Size) -> List<Speech> {
  var rng = random.new(1), speeches = List<Speech>(), session = 0
  names = member_names()
  subjects = ["Ferries", "Schools", "The budget", "Housing and rents", "Roads, bridges and canals"]
  speeches.reserve_exact(count)
  while speeches.size < count {
    end = (session + 1) * speeches_per_session + rng.below(speeches_per_session / 10)
    var turns = List.filled_by(min(end, count) - speeches.size, _ => {
      member = rng.below(1 + rng.below(members))  // Some members speak far more often.
      (names[member][..], session * 365 + 2 * rng.below(sitting_days))
    })

    turns.sort()
    for (speaker, date) in turns {
      subject = subjects[rng.below(subjects.size)]
      speeches.push(Speech { session, speaker, date, subject, words: rng.below(5000) })
    }

    session += 1
  }

  speeches
}

// The number of speeches that the command line asks for.
pub fn requested_count(usual: Size) -> Size? {
  match Env.args() {
    [] => usual
    [word] => Size.of(try word.to_int())
    else => none
  }
}
