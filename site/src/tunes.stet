// The notes for each thing that can be heard.
import ./rules/happening { Happening }

// `pitch` is in hertz, and `length` is in seconds.
pub data Note { pitch: F64, length: F64 = 0.2, volume: F64 = 0.15 }

// `gap` is the time from the start of one note to the start of the next.
pub data Tune { notes: List<Note> = [], gap: Duration = 0ms }

// Raag Bhupali, an evening raag, in semitones over two octaves.
const scale = [0, 2, 4, 7, 9, 12, 14, 16, 19, 21]

fn pitch_of(degree: Int) -> F64 { 293.66 * (2.0).pow(F64(scale[degree % scale.size]) / 12.0) }

fn phrase(pitches: [F64], gap: Duration) -> Tune {
  Tune { notes: pitches.map(pitch => Note { pitch }), gap }
}

fn single(note: Note) -> Tune { Tune { notes: [note] } }

// An unbroken round climbs the scale, a note to each shell.
pub fn tune_for(happening: Happening, round_length: Int) -> Tune {
  match happening {
    :ate(_) => single(Note { pitch: pitch_of(max(round_length - 1, 0)), length: 0.5, volume: 0.2 })
    :finished(:another, _) => phrase([5, 7, 8, 9].map(pitch_of), 70ms)
    :finished(_, tip) if tip > 0 => phrase([1568.0, 2093.0], 60ms)
    :mishap(_) => phrase([196.0, 185.0, 138.6], 100ms)
    :skipped => single(Note { pitch: 220.0, length: 0.06 })
    :arrived | :served(_) | :finished(_, _) => Tune {}
  }
}

// A shell gurgles higher as it fills, so it can be poured by ear.
pub fn gurgle(fill: Int) -> Note {
  Note { pitch: 260.0 + 6.0 * F64(fill), length: 0.07, volume: 0.06 }
}

test "the tune climbs for ten shells, and then starts again" {
  pitches = [1, 2, 10, 11].map(length => tune_for(:ate(50), length).notes[0].pitch)
  expect pitches[0] < pitches[1] < pitches[2] and pitches[3] == pitches[0]
}
