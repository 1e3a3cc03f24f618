fn voices(score: Score) -> List<List<Voice>> {
  score.map(beat => beat.notes.map(note => note.voice))
}

test "an edge's melody rises with its bumps, falls with its hollows and moves to the right" {
  melody = trace([0, 1, 4, -1, -4], :held, :steady)
  expect melody.map(beat => beat.notes[0].pitch) == [69, 71, 79, 67, 59]
  expect melody.map(beat => beat.notes[0].pan) == [-48, -24, 0, 24, 48]
}

test "the open edge and the held edge have different voices" {
  expect voices(trace([1], :open, :steady)) == [[:flute]]
  expect voices(trace([1], :held, :steady)) == [[:marimba]]
}

test "pressed edges buzz where they collide and flutter where they gap" {
  expect voices(press([2, 1, -3], [0, -1, 0], :steady))
    == [[:flute, :buzz], [:flute, :marimba], [:flute, :flutter]]
}

test "a deeper gap is louder" {
  gaps = press([-1, -2, -4], [-4, 0, 0], :steady)
  expect gaps.map(beat => beat.notes[1].loudness) == [51, 58, 100]
}
