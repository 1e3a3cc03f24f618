// How the player likes things to sound. These are saved, and outlast any one puzzle.
import json { Json }
import storage
import ./score { Pace }

// A page can't tell when a screen reader has finished, so a melody waits for as long as the words
// before it are likely to take.
pub table Narration | title: Str                                  | ms_per_letter: Int {
  on_screen         | "Play melodies at once"                     | 0
  screen_reader     | "Wait for my screen reader before a melody" | 40
  aloud             | "Read messages aloud in this page's voice"  | 75
}

pub Narration is Json

pub type Volume = Int where 10 <= it <= 100

pub data Preferences is Json {
  pace: Pace = :steady,
  narration: Narration = :on_screen,
  volume: Volume = 80,
}

live saved = storage.slot("preferences", Preferences {})
pub live chosen = @saved.value

pub fn set_pace(pace: Pace) { @saved.change(it => it.pace = pace) }
pub fn set_narration(narration: Narration) { @saved.change(it => it.narration = narration) }
pub fn set_volume(volume: Volume) { @saved.change(it => it.volume = volume) }
