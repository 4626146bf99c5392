// The ranger's corrections. Each is saved beside its report, and never in it.
import calls { Edit }
import server/backend { Staff }
import ../share/answers { Answers }
import ../share/track { Track }
import ./access
import ./state { Correction, State }
import ./tracks

pub type Note = state.Note

// What the ranger makes of a report. Until she corrects it, that's what the walker said.
pub data Reading { answers: Answers, is_set_aside: Bool, note: Note }

pub data Comparison { track: Track, original: Answers, reading: Reading }

export query compare(ranger: Staff, db: State, number: Int) -> Comparison {
  Comparison {
    track: tracks.read_each(db, ranger, [number])[0],
    original: access.report(db, ranger, number).1.answers,
    reading: reading_of(db, ranger, number),
  }
}

export mutation save(ranger: Staff, edit db: State, number: Int, change: Edit<Reading>) -> Reading {
  previous = reading_of(db, ranger, number)
  reading = change.over(previous)
  Reading { answers, is_set_aside, note } = reading
  db.corrections.put(number, access.for_rangers(Correction { answers, is_set_aside, note }))

  // A trail is of one species, and has only reports that count.
  if is_set_aside or answers.species != previous.answers.species { db.memberships.remove(number) }
  reading
}

pub fn reading_of(db: State, ranger: Staff, number: Int) -> Reading {
  if access.correction(db, ranger, number) is some(Correction { answers, is_set_aside, note }) {
    return Reading { answers, is_set_aside, note }
  }

  Reading { answers: access.report(db, ranger, number).1.answers, is_set_aside: false, note: "" }
}
