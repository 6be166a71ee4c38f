// A records office keeps speeches by session, speaker and date, and wants them day by day.
import reorder { Order, Record, Sorted, Value }
import time { Date }

type Field = session | speaker | date

data Speech { session: Int, speaker: Text, date: Date, subject: Text }

Speech is Record {
  Field = Field

  fn value(self, field: Field) -> Value {
    match field {
      :session => :int(@session)
      :speaker => :text(@speaker)
      :date => :int(@date.day_number())
    }
  }
}

fn day(month: Int, of_month: Int) -> Date { Date { year: 2026, month, day: of_month } }

fn speeches() -> List<Speech> {
  [
    Speech { session: 1, speaker: "Adeyemi", date: day(3, 2), subject: "Ferries" },
    Speech { session: 1, speaker: "Adeyemi", date: day(3, 9), subject: "Schools" },
    Speech { session: 1, speaker: "Brandt", date: day(3, 2), subject: "Ferries" },
    Speech { session: 1, speaker: "Brandt", date: day(3, 2), subject: "Bridges" },
    Speech { session: 1, speaker: "Costa", date: day(3, 4), subject: "Budget" },
    Speech { session: 2, speaker: "Adeyemi", date: day(10, 14), subject: "Housing" },
    Speech { session: 2, speaker: "Costa", date: day(10, 12), subject: "Housing" },
  ]
}

fn main() {
  var archive = Sorted(speeches(), Order<Field>.by([:session, :speaker, :date]))
  explanation = archive.resort(Order.by([:session, :date, :speaker]))
  Console.print("{explanation}\n")

  // The fresh codes say where a new day starts, so the headings need no comparing.
  for at, speech in archive.records {
    if archive.codes[at].offset() is some(key) and key < 2 {
      Console.print("Session {speech.session}, {speech.date}")
    }

    Console.print("  {speech.speaker}: {speech.subject}")
  }

  // Late arrivals needn't be sorted, since any records are in the empty order.
  late: List<Speech> = [
    Speech { session: 2, speaker: "Brandt", date: day(10, 19), subject: "Roads" },
    Speech { session: 1, speaker: "Costa", date: day(3, 4), subject: "Budget" },
  ]

  joined = archive.join(Sorted(late, Order<Field>.by([])))
  Console.print("\n{joined.explanation.work}\nThey landed at {joined.landings}.")

  // Costa's speech was delivered twice, so the second copy is taken out again.
  for speech in archive.withdraw([joined.landings[1]]) {
    Console.print("Withdrew {speech.speaker}: {speech.subject}, leaving {archive.records.size}.")
  }
}
