// The puzzle's tune. Each join adds a phrase of two bars, whose melody is the edge that was joined.
import ../rules/edge { Height }
import ../rules/game { Game }
import ./score { Beat, Note, Score, pitch_of }

const beats_per_bar = 8
const beat_ms = 210

// This is the beat on which a phrase comes to rest, after its edge has been sung.
const landing_beat = 12

// The edges' scale is the pentatonic of G major, so any of them can be sung over these. A chord's
// `landing` is a note of that scale which belongs to it.
table Chord | root: Int | third: Int | landing: Int {
  g_major   | 43        | 4          | 71
  e_minor   | 40        | 3          | 76
  c_major   | 48        | 4          | 67
  d_major   | 50        | 4          | 69
}

const progression: [(Chord, Chord); 4] = [
  (:g_major, :e_minor),
  (:c_major, :d_major),
  (:e_minor, :c_major),
  (:g_major, :d_major),
]

const home_pitch = 67

// `index` is the phrase's place in the tune, and the last phrase of a whole tune comes home to G.
pub data Phrase { heights: List<Height>, index: Int, is_last: Bool }

// The tune so far, in the order that the joins were made.
pub fn phrases(game: Game) -> List<Phrase> {
  claim result.size == game.joins.size
  claim every index, phrase in result {
    phrase.heights == game.puzzle.edge(game.joins[index].held)
      and phrase.is_last == (game.is_complete() and index == result.size - 1)
  }

  List.filled_by(game.joins.size, index => Phrase {
    heights: game.puzzle.edge(game.joins[index].held),
    index,
    is_last: index == game.puzzle.pieces.size - 2,
  })
}

// The bell has the melody. The harp and the bass are only its backing.
pub spec fn bells_in(notes: [Note]) -> [Int] {
  notes.filter(note => note.voice == :bell).map(note => note.pitch)
}

pub spec fn melody_of(score: [Beat]) -> [Int] { score.flat_map(beat => bells_in(beat.notes)) }

// The score is two bars of eight beats. Its melody is the edge's steps, and then a note to land on.
pub spec fn is_phrase_for(score: [Beat], edge: [Height]) -> Bool {
  melody = melody_of(score)
  score.size == 16
    and melody.size == edge.size + 1
    and every step, height in edge { melody[step] == pitch_of(height) }
}

pub fn whole_tune(game: Game) -> Score {
  claim result.size == 16 * game.joins.size
  claim every index, join in game.joins {
    is_phrase_for(result[16 * index..16 * index + 16], game.puzzle.edge(join.held))
  }

  var tune = Score()
  for done, phrase in phrases(game) {
    invariant tune.size == 16 * done
    invariant every index in 0..done {
      is_phrase_for(tune[16 * index..16 * index + 16], game.puzzle.edge(game.joins[index].held))
    }

    spec before = tune
    score = phrase.score()
    tune.extend(score)
    prove tune[16 * done..16 * done + 16] == score
    prove every index in 0..done {
      tune[16 * index..16 * index + 16] == before[16 * index..16 * index + 16]
    }
  }

  tune
}

pub fn Phrase.score(self) -> Score {
  claim is_phrase_for(result, @heights)
  claim every beat in result { beat.wait_ms > 0 and not beat.is_rough() }
  claim every beat in result {
    beat.notes.all(note => note.loudness > 0 and note.length_ms > 0)
  }

  rhythm = rhythm_for(@heights.size, @index % 2)
  score = List.filled_by(2 * beats_per_bar, beat => {
    sung = rhythm.count(start => start <= beat)
    Beat {
      notes: @melody_at(beat, rhythm) + @backing_at(beat),
      wait_ms: beat_ms,
      spot: :phrase(@index, if beat < landing_beat { sung - 1 } else { sung }),
    }
  })

  spec landing = if @is_last { home_pitch } else { @chord_at(landing_beat).landing }
  prove every step, beat in rhythm { bells_in(score[beat].notes) == [pitch_of(@heights[step])] }
  prove bells_in(score[landing_beat].notes) == [landing]
  prove every at, beat in score {
    rhythm.has(at) or at == landing_beat or bells_in(beat.notes).is_empty()
  }

  proof bells_make_the_melody(score, rhythm + [landing_beat], @heights.map(pitch_of) + [landing])
  score
}

// The beats on which an edge's steps are sung. Phrases take turns between two rhythms.
fn rhythm_for(steps: Int, turn: Int) -> List<Int> {
  claim result.size == steps
  claim every beat in result { 0 <= beat < landing_beat }
  claim every later in 0..result.size {
    every earlier in 0..later { result[earlier] < result[later] }
  }

  match (steps, turn) {
    (5, 0) => [0, 2, 4, 7, 8]
    (5, _) => [0, 3, 4, 8, 10]
    (7, 0) => [0, 2, 3, 4, 6, 8, 10]
    (7, _) => [0, 1, 2, 4, 7, 8, 11]
    (9, 0) => [0, 1, 2, 4, 5, 6, 8, 10, 11]
    (9, _) => [0, 2, 3, 4, 6, 7, 8, 9, 10]
    else => panic("no difficulty has edges of this length")
  }
}

fn Phrase.chord_at(self, beat: Int) -> Chord {
  (first, second) = if @is_last { (Chord.d_major, Chord.g_major) } else { progression[@index % 4] }
  if beat < beats_per_bar { first } else { second }
}

fn Phrase.melody_at(self, beat: Int, rhythm: [Int]) -> List<Note> {
  if beat == landing_beat {
    pitch = if @is_last { home_pitch } else { @chord_at(beat).landing }
    return [Note { voice: :bell, pitch, length_ms: if @is_last { 3000 } else { 1200 } }]
  }

  step = rhythm.find(beat) else return []
  [Note { voice: :bell, pitch: pitch_of(@heights[step]), length_ms: 800 }]
}

// A bass note on each half bar, under a harp that goes up and down the chord.
fn Phrase.backing_at(self, beat: Int) -> List<Note> {
  claim every note in result { note.voice is :harp | :bass }

  chord = @chord_at(beat)
  if @is_last and beat >= landing_beat {
    return if beat == landing_beat { closing_chord(chord) } else { [] }
  }

  interval = [12, 7, 12, 12 + chord.third][beat % 4]
  harp = Note {
    voice: :harp,
    pitch: chord.root + interval,
    length_ms: 600,
    pan: beat % 2 * 60 - 30,
  }

  if beat % 4 != 0 { return [harp] }
  [harp, Note { voice: :bass, pitch: chord.root, length_ms: 4 * beat_ms }]
}

fn closing_chord(chord: Chord) -> List<Note> {
  bass = Note { voice: :bass, pitch: chord.root, length_ms: 2000 }
  [12, 19, 24 + chord.third, 36].map(interval => Note {
    voice: :harp,
    pitch: chord.root + interval,
    length_ms: 3000,
  }) + [bass]
}

// If the bell rings these pitches on these beats, and on no others, then they're the melody.
proof fn bells_make_the_melody(score: [Beat], beats: [Int], pitches: [Int]) {
  require beats.size == pitches.size
  require every later in 0..beats.size {
    every earlier in 0..later { beats[earlier] < beats[later] }
  }

  require every index, at in beats {
    0 <= at < score.size and bells_in(score[at].notes) == [pitches[index]]
  }

  require every at, beat in score { beats.has(at) or bells_in(beat.notes).is_empty() }
  claim melody_of(score) == pitches
  decreases score.size

  if score.is_empty() { return }
  last = score.size - 1
  kept = if beats.last() == last { beats.size - 1 } else { beats.size }
  bells_make_the_melody(score[..last], beats[..kept], pitches[..kept])
}
