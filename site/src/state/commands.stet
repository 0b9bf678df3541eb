// The keyboard's shortcuts.
import widgets/shortcuts { Command }
import ./paper
import ./timelapse
import ./tools { Tool }

pub type Deed = pick_up(Tool) | pause | lay_paper | undo

pub const for_tending: List<Command<Deed>> = [
  Command { id: :lay_paper, label: "Feed through a stencil", keys: "s" },
  Command { id: :pick_up(:crumbs), label: "Add crumbs", keys: "c" },
  Command { id: :pick_up(:lamp), label: "Shine the lamp", keys: "l" },
  Command { id: :pick_up(:knife), label: "Take the knife", keys: "k" },
  Command { id: :pick_up(:filter), label: "Dry a piece", keys: "d" },
  Command { id: :pick_up(:brush), label: "Brush crumbs aside", keys: "b" },
  Command { id: :pause, label: "Pause, or go on", keys: "p" },
]

pub const for_cutting: List<Command<Deed>> = [
  Command { id: :undo, label: "Undo a cut in the paper", keys: "mod+z" },
]

var listener = shortcuts.Listener()

pub fn press(key: KeyEvent) {
  pressed = match paper.stage {
    :cutting => @listener.press(key, for_cutting)
    :sifting => none
    :lifted => @listener.press(key, for_tending)
  }

  deed = pressed else return
  match deed {
    :pick_up(tool) => tools.pick_up(tool)
    :pause => timelapse.set_pace(if timelapse.schedule.pace == :paused { :steady } else { :paused })
    :lay_paper => paper.lay_down()
    :undo => paper.undo_cut()
  }
}
