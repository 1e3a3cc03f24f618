// The puzzle's tune. Each join adds a phrase of two bars, whose melody is the edge that was joined.
import ../rules/edge { Height }
import ../rules/game { Game }
import ./score { Beat, Note, Score, pitch_of }

const beats_per_bar = 8
const beat_ms = 210

// This is the beat on which a phrase comes to rest, after its edge has been sung.
const landing_beat = 12

// The edges' scale is the pentatonic of G major, so any of them can be sung over these. A chord's
// `landing` is a note of that scale which belongs to it.
table Chord | root: Int | third: Int | landing: Int {
  g_major   | 43        | 4          | 71
  e_minor   | 40        | 3          | 76
  c_major   | 48        | 4          | 67
  d_major   | 50        | 4          | 69
}

const progression: [(Chord, Chord); 4] = [
  (:g_major, :e_minor),
  (:c_major, :d_major),
  (:e_minor, :c_major),
  (:g_major, :d_major),
]

const home_pitch = 67

// `index` is the phrase's place in the tune, and the last phrase of a whole tune comes home to G.
pub data Phrase { heights: List<Height>, index: Int, is_last: Bool }

// The tune so far, in the order that the joins were made.
pub fn phrases(game: Game) -> List<Phrase> {
  claim result.size == game.joins.size
  claim every index, phrase in result {
    phrase.heights == game.puzzle.edge(game.joins[index].held)
      and phrase.is_last == (game.is_complete() and index == result.size - 1)
  }

  List.filled_by(game.joins.size, index => Phrase {
    heights: game.puzzle.edge(game.joins[index].held),
    index,
    is_last: index == game.puzzle.pieces.size - 2,
  })
}

pub fn whole_tune(game: Game) -> Score { phrases(game).flat_map(phrase => phrase.score()) }

pub fn Phrase.score(self) -> Score {
  rhythm = rhythm_for(@heights.size, @index % 2)
  List.filled_by(2 * beats_per_bar, beat => {
    sung = rhythm.count(start => start <= beat)
    Beat {
      notes: @melody_at(beat, rhythm) + @backing_at(beat),
      wait_ms: beat_ms,
      spot: :phrase(@index, if beat < landing_beat { sung - 1 } else { sung }),
    }
  })
}

// The beats on which an edge's steps are sung. Phrases take turns between two rhythms.
fn rhythm_for(steps: Int, turn: Int) -> List<Int> {
  match (steps, turn) {
    (5, 0) => [0, 2, 4, 7, 8]
    (5, _) => [0, 3, 4, 8, 10]
    (7, 0) => [0, 2, 3, 4, 6, 8, 10]
    (7, _) => [0, 1, 2, 4, 7, 8, 11]
    (9, 0) => [0, 1, 2, 4, 5, 6, 8, 10, 11]
    (9, _) => [0, 2, 3, 4, 6, 7, 8, 9, 10]
    else => panic("no difficulty has edges of this length")
  }
}

fn Phrase.chord_at(self, beat: Int) -> Chord {
  (first, second) = if @is_last { (Chord.d_major, Chord.g_major) } else { progression[@index % 4] }
  if beat < beats_per_bar { first } else { second }
}

fn Phrase.melody_at(self, beat: Int, rhythm: [Int]) -> List<Note> {
  if beat == landing_beat {
    pitch = if @is_last { home_pitch } else { @chord_at(beat).landing }
    return [Note { voice: :bell, pitch, length_ms: if @is_last { 3000 } else { 1200 } }]
  }

  step = rhythm.find(beat) else return []
  [Note { voice: :bell, pitch: pitch_of(@heights[step]), length_ms: 800 }]
}

// A bass note on each half bar, under a harp that goes up and down the chord.
fn Phrase.backing_at(self, beat: Int) -> List<Note> {
  chord = @chord_at(beat)
  if @is_last and beat >= landing_beat {
    return if beat == landing_beat { closing_chord(chord) } else { [] }
  }

  interval = [12, 7, 12, 12 + chord.third][beat % 4]
  harp = Note {
    voice: :harp,
    pitch: chord.root + interval,
    length_ms: 600,
    pan: beat % 2 * 60 - 30,
  }

  if beat % 4 != 0 { return [harp] }
  [harp, Note { voice: :bass, pitch: chord.root, length_ms: 4 * beat_ms }]
}

fn closing_chord(chord: Chord) -> List<Note> {
  bass = Note { voice: :bass, pitch: chord.root, length_ms: 2000 }
  [12, 19, 24 + chord.third, 36].map(interval => Note {
    voice: :harp,
    pitch: chord.root + interval,
    length_ms: 3000,
  }) + [bass]
}
