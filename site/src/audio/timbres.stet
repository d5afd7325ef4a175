// What each source sounds like. A note is a tone and a burst of noise, played together.
import ../rules/sounds { Source }

// Times are in seconds. A tone slides into tune from `bend` times its frequency, and has one
// overtone, at `overtone` times its frequency. If she didn't expect it at all, it rings only for
// `shortest_ring`. That's a dull thud, except for a visitor, whom she never gets to know.
pub table Tone | gain: F64 | attack: F64 | ring: F64 | bend: F64 | overtone: F64
    | overtone_gain: F64 | slide: F64 = 0.04 | shortest_ring: F64 = 0.12 {
  tick    | 0.07 | 0.002 | 0.25 | 1.0  | 2.0  | 0.15
  droplet | 0.2  | 0.004 | 1.2  | 0.75 | 2.0  | 0.1
  bell    | 0.14 | 0.003 | 2.6  | 1.0  | 2.76 | 0.2
  marimba | 0.5  | 0.004 | 1.3  | 1.0  | 4.0  | 0.15
  pluck   | 0.3  | 0.004 | 1.0  | 1.0  | 2.0  | 0.3
  flute   | 0.3  | 0.12  | 2.8  | 0.97 | 2.0  | 0.3
  clang   | 0.7  | 0.002 | 1.5  | 1.0  | 2.41 | 0.9
  bass    | 0.6  | 0.02  | 1.8  | 1.0  | 2.0  | 0.7
  drum    | 0.55 | 0.006 | 0.7  | 1.4  | 2.0  | 0.3
  breath  | 0.06 | 0.3   | 0.3  | 1.0  | 2.0  | 0.0
  hoot    | 0.2  | 0.09  | 0.4  | 0.94 | 2.0  | 0.02 | 0.06 | 0.9
  bark    | 0.7  | 0.025 | 0.2  | 1.35 | 2.0  | 0.5  | 0.04 | 0.6
  clank   | 0.7  | 0.002 | 0.5  | 1.0  | 2.76 | 0.6  | 0.04 | 0.7
}

// Noise is filtered to a band around `center`, in hertz, which a higher `resonance` narrows. With a
// `rattle` it's that many clicks a second, which makes a creak or a shudder, and otherwise a hiss.
pub data Noise { center: F64, resonance: F64, length: F64, gain: F64, rattle: F64? = none }

pub table tone_of(source: Source) -> Tone {
  :clock                     => :tick
  :tap                       => :droplet
  :chime or :vase            => :bell
  :radiator                  => :marimba
  :shutter                   => :pluck
  :rocker or :floor          => :flute
  :pan                       => :clang
  :fridge                    => :bass
  :pipe or :door             => :drum
  :radio or :fan or :furnace => :breath
  :owl                       => :hoot
  :dog                       => :bark
  :train                     => :clank
}

pub table noise_of(source: Source) -> Noise {
  :clock    => Noise { center: 3200.0, resonance: 3.0, length: 0.05, gain: 0.3 }
  :tap      => Noise { center: 2400.0, resonance: 6.0, length: 0.12, gain: 0.4 }
  :chime    => Noise { center: 4200.0, resonance: 30.0, length: 0.7, gain: 0.25, rattle: 17.0 }
  :radio    => Noise { center: 3800.0, resonance: 1.6, length: 0.6, gain: 0.09 }
  :vase     => Noise { center: 3600.0, resonance: 1.5, length: 0.8, gain: 0.6 }
  :radiator => Noise { center: 520.0, resonance: 7.0, length: 0.25, gain: 0.8 }
  :shutter  => Noise { center: 760.0, resonance: 3.0, length: 0.16, gain: 0.8 }
  :rocker   => Noise { center: 640.0, resonance: 9.0, length: 0.7, gain: 0.45, rattle: 55.0 }
  :fan      => Noise { center: 480.0, resonance: 1.8, length: 0.6, gain: 0.18 }
  :pan      => Noise { center: 820.0, resonance: 12.0, length: 0.9, gain: 0.6, rattle: 19.0 }
  :floor    => Noise { center: 880.0, resonance: 8.0, length: 0.4, gain: 0.5, rattle: 95.0 }
  :fridge   => Noise { center: 150.0, resonance: 2.0, length: 0.8, gain: 0.8, rattle: 24.0 }
  :pipe     => Noise { center: 180.0, resonance: 3.0, length: 0.3, gain: 0.9 }
  :furnace  => Noise { center: 130.0, resonance: 1.8, length: 0.6, gain: 0.3 }
  :door     => Noise { center: 140.0, resonance: 1.2, length: 0.6, gain: 0.9 }
  :owl      => Noise { center: 1400.0, resonance: 5.0, length: 0.5, gain: 0.06 }
  :dog      => Noise { center: 620.0, resonance: 2.5, length: 0.3, gain: 0.35, rattle: 130.0 }
  :train    => Noise { center: 230.0, resonance: 9.0, length: 0.6, gain: 0.5, rattle: 9.0 }
}
