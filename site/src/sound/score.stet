// What edges sound like, as plain data. The synthesizer turns it into sound.
import json { Json }
import ../rules/edge { Height, Overlap, overlaps }

// A gap sounds as a `flutter` and a collision as a `buzz`. Those are the only rough voices.
pub type Voice = flute | marimba | flutter | buzz | tick | bell | harp | bass

// A pitch is a MIDI note number. Loudness is a percentage, and pan goes from -100 on the left
// to 100.
pub data Note { voice: Voice, pitch: Int, length_ms: Int, loudness: Int = 100, pan: Int = 0 }

// The player can listen to the open edge, to the held one, to the two pressed together, or to the
// edge that the open one wants.
pub type Lane = open | held | together | wanted

// What's sounding, so that the page can light it up.
pub type Spot = step(lane: Lane, step: Int) | phrase(index: Int, note: Int)

// Notes that are struck at once, and the time until the next beat.
pub data Beat { notes: List<Note>, wait_ms: Int, spot: Spot? = none }

pub type Score = List<Beat>

// This is how long each step of an edge lasts.
pub table Pace | title: Str | step_ms: Int {
  slow         | "Slow"     | 480
  steady       | "Steady"   | 300
  brisk        | "Brisk"    | 180
}

pub Pace is Json

pub const level_pitch = 69

// This pentatonic scale is its own mirror image, so a hollow is as far below the level pitch as the
// bump that answers it is above.
const semitones_from_level = [-10, -7, -5, -2, 0, 2, 5, 7, 10]

pub fn pitch_of(height: Height) -> Int { level_pitch + semitones_from_level[height + 4] }

pub proof fn bumps_rise_and_hollows_fall(lower: Height, higher: Height) {
  claim if lower < higher { pitch_of(lower) < pitch_of(higher) }
  claim pitch_of(higher) - level_pitch == level_pitch - pitch_of(-higher)
}

pub fn Note.is_rough(self) -> Bool { @voice is :flutter | :buzz }
pub fn Beat.is_rough(self) -> Bool { @notes.any(note => note.is_rough()) }

pub fn rest(wait_ms: Int) -> Beat { Beat { notes: [], wait_ms } }

// A soft note before an edge, which gives the ear the level that its bumps and hollows depart from.
pub fn lead_in(pace: Pace) -> Beat {
  tick = Note { voice: :tick, pitch: level_pitch, length_ms: 160, pan: -80 }
  Beat { notes: [tick], wait_ms: pace.step_ms }
}

pub spec fn is_audible(beat: Beat) -> Bool {
  beat.wait_ms > 0
    and beat.notes.size > 0
    and every note in beat.notes { note.loudness > 0 and note.length_ms > 0 }
}

// The beat is one smooth note, at the pitch of that height.
pub spec fn sings(beat: Beat, height: Height) -> Bool {
  is_audible(beat)
    and beat.notes.size == 1
    and beat.notes[0].pitch == pitch_of(height)
    and beat.notes[0].voice is not :flutter | :buzz
}

// The beat flutters just if there's a gap, and buzzes just if there's a collision.
pub spec fn sounds_contact(beat: Beat, overlap: Int) -> Bool {
  is_audible(beat)
    and beat.notes.any(note => note.voice == :flutter) == (overlap < 0)
    and beat.notes.any(note => note.voice == :buzz) == (overlap > 0)
}

// One edge as a melody, with a beat for each step.
pub fn trace(heights: [Height], lane: Lane, pace: Pace) -> Score {
  claim result.size == heights.size
  claim every step, beat in result {
    sings(beat, heights[step]) and beat.spot == :step(lane, step)
  }

  voice: Voice = if lane == :open { :flute } else { :marimba }
  List.filled_by(heights.size, step => {
    note = step_note(voice, heights[step], pan_at(step, heights.size), pace)
    Beat { notes: [note], wait_ms: pace.step_ms, spot: :step(lane, step) }
  })
}

// Two edges pressed together, going along the held one. It's rough just where they don't meet.
pub fn press(held: [Height], open: [Height], pace: Pace) -> Score {
  require held.size == open.size
  claim result.size == held.size
  claim every step, beat in result {
    sounds_contact(beat, held[step] + open[open.size - 1 - step])
      and beat.spot == :step(:together, step)
  }

  contacts = overlaps(held, open)
  List.filled_by(held.size, step => Beat {
    notes: contact_notes(open[open.size - 1 - step], contacts[step], pan_at(step, held.size), pace),
    wait_ms: pace.step_ms,
    spot: :step(:together, step),
  })
}

// Both voices sing the open edge's note, and any gap or collision roughens it by its depth.
fn contact_notes(height: Height, overlap: Overlap, pan: Int, pace: Pace) -> List<Note> {
  tone = step_note(:flute, height, pan, pace)
  if overlap == 0 {
    return [tone, Note { ..tone, voice: :marimba, loudness: 60 }]
  }

  voice: Voice = if overlap < 0 { :flutter } else { :buzz }
  [Note { ..tone, loudness: 50 }, Note { ..tone, voice, loudness: 44 + 7 * overlap.abs() }]
}

fn step_note(voice: Voice, height: Height, pan: Int, pace: Pace) -> Note {
  Note { voice, pitch: pitch_of(height), length_ms: pace.step_ms, pan }
}

// The sound travels from left to right along an edge, but never so far that one ear loses it.
fn pan_at(step: Int, steps: Int) -> Int { 60 * (2 * step + 1 - steps) / steps }

pub fn length_of(score: Score) -> Duration { Duration.from_ms(score.sum(beat => beat.wait_ms)) }
