// A page for each_sound.mjs. Its buttons play each source alone, and then all of them at once.
import ../../src/audio/speaker { Speaker }
import ../../src/rules/hearing { Beat }
import ../../src/rules/sounds { Loudness, Mix, Source, steps_per_bar }
import ../../src/rules/tune { Note, notes_for }

const lullaby_steps = 8 * steps_per_bar

// These go from one notch up to a crash.
const loudnesses: List<Loudness> = [10, 30, 70, 100]

pub view SoundCheck() {
  <button on.click={Speaker.switch_on()}>"Switch on"</button>
  for source in Source.all {
    for is_familiar in [false, true] {
      for loudness in loudnesses {
        <Take note={by_pitch(source, loudness, is_familiar)[0]} place="lowest"/>
      }
      <Take note={by_pitch(source, 70, is_familiar)[lullaby_steps - 1]} place="highest"/>
    }
  }

  // This step is as late as the slowest frame can make one.
  <button on.click={Speaker.play(notes_for(everything(), 0), 250)}>"Everything"</button>
}

view Take(note: Note, place: Str) {
  manner = if note.familiar > 0 { "familiar" } else { "sudden" }

  <button
    data-source={note.source.name}
    data-kind={note.source.kind.name}
    data-range={note.source.range.name}
    data-pitch={note.pitch}
    on.click={Speaker.play([note], 0)}
  >
    "{note.source.name}, {manner}, {place}, {note.loudness}"
  </button>
}

// The source's note at each step of the lullaby, from the lowest to the highest.
fn by_pitch(source: Source, loudness: Loudness, is_familiar: Bool) -> List<Note> {
  heard = Mix.of([(source, loudness)])
  beat = Beat { expected: if is_familiar { heard } else { Mix.silence() }, heard }
  List.filled_by(lullaby_steps, step => notes_for(beat, step)[0]).sorted_by(note => note.pitch)
}

fn everything() -> Beat {
  Beat { expected: Mix.silence(), heard: Mix.filled_by(_ => 30) }
}
