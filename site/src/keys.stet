// The keyboard's shortcuts.
import widgets/shortcuts { Command }
import ./play
import ./wheels { glaze_of }

pub type Shortcut = hear_target | hear_mud | undo | start_again | turn(Int) | toggle(Int)

pub live commands = commands_for(play.game.positions.size)

var listener = shortcuts.Listener()

fn commands_for(lid_count: Int) -> List<Command<Shortcut>> {
  var all: List<Command<Shortcut>> = [
    Command { id: Shortcut.hear_target, label: "Hear the target", keys: "t" },
    Command { id: Shortcut.hear_mud, label: "Hear the mud", keys: "m" },
    Command { id: Shortcut.undo, label: "Undo", keys: "u" },
    // This can't be undone, so a slip of one finger mustn't do it.
    Command { id: Shortcut.start_again, label: "Start again", keys: "shift+r" },
  ]

  for id in 0..lid_count {
    name = glaze_of(id).title
    all.push(Command { id: Shortcut.turn(id), label: "Turn {name}", keys: "{id + 1}" })
    all.push(Command { id: Shortcut.toggle(id), label: "Stack or lift {name}", keys: "s {id + 1}" })
  }

  all
}

pub fn press(event: KeyEvent) {
  shortcut = @listener.press(event, @commands) else return
  match shortcut {
    :hear_target => play.say_target()
    :hear_mud => play.say_attempt()
    :undo => play.undo()
    :start_again => play.start_again()
    :turn(id) => play.make(:turn(id, 1))
    :toggle(id) => play.make(:toggle(id))
  }
}
