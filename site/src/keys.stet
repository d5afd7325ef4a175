// Playing by the keyboard.
import widgets/shortcuts { Command, Keys, Listener }
import ./game { Phase }
import ./rules/advice { main_move, next_errand }
import ./rules/floor_plan { destinations }
import ./rules/sounds { Source }

pub table Shortcut | label: Str                             | keys: Keys {
  next_trouble     | "Go to the next trouble"               | "n"
  hurry            | "Hurry or tiptoe"                      | "h"
  previous_thing   | "Previous thing"                       | "left"
  next_thing       | "Next thing"                           | "right"
  softer           | "Softer"                               | "down"
  louder           | "Louder"                               | "up"
  act              | "Nudge, catch, keep going or let fade" | "space"
  stop             | "Stop it"                              | "x"
  pause            | "Pause or carry on"                    | "p"
  mute             | "Mute"                                 | "m"
}

pub const commands = Shortcut.all[..].map(id => Command { id, label: id.label, keys: id.keys })

// A key that doesn't work in a phase is left to the browser, for the buttons and the slider.
table works_in(shortcut: Shortcut, phase: Phase) -> Bool {
  _      | :playing            => true
  :pause | :paused             => true
  :mute  | :paused or :morning => true
  _      | _                   => false
}

var listener = Listener()

pub fn press(event: KeyEvent) {
  if shortcut_for(event, game.phase, edit @listener) is some(shortcut) { run(shortcut) }
}

fn shortcut_for(event: KeyEvent, phase: Phase, edit keyboard: Listener) -> Shortcut? {
  shortcut = keyboard.press(event, commands.filter(command => works_in(command.id, phase)))

  // A key that's held down would otherwise slam a sound from one end of its dial to the other.
  if event.repeat { none } else { shortcut }
}

fn run(shortcut: Shortcut) {
  goal = game.tonight.walker.goal
  match shortcut {
    :next_trouble => game.make(:go_to(next_errand(game.tonight) else return))
    :hurry => game.make(:hurry)
    // The player starts out between the clock and the pan.
    :previous_thing => game.make(:go_to(neighbor(goal else :pan, -1)))
    :next_thing => game.make(:go_to(neighbor(goal else :clock, 1)))
    :softer => game.make(:softer)
    :louder => game.make(:louder)
    // Space does what the main button does, except hurry, which has a key of its own.
    :act => if main_move(game.tonight) is some(move) and move != :hurry { game.make(move) }
    :stop => game.make(:stop)
    :pause => if game.phase == :paused { game.resume() } else { game.pause() }
    :mute => game.toggle_mute()
  }
}

fn neighbor(source: Source, offset: Int) -> Source {
  index = destinations.find(source) else panic("the player only heads for destinations")
  destinations[(index + offset).floor_mod(destinations.size)]
}
