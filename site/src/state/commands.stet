// The keyboard's shortcuts.
import widgets/shortcuts { Command }
import ../rules/heat_map { HeatMap }
import ./board
import ./brush { Tool }
import ./plans
import ./replay

pub type Order = pick(Tool) | next_map | watch | undo | redo

pub live all: List<Command<Order>> = [
  Command { id: Order.pick(:paint(:press)), label: "Press", keys: "1" },
  Command { id: Order.pick(:paint(:screen)), label: "Screen", keys: "2" },
  Command { id: Order.pick(:paint(:stand_off)), label: "Stand off", keys: "3" },
  Command { id: Order.pick(:erase), label: "Erase", keys: "4" },
  Command { id: Order.pick(:inspect), label: "Inspect", keys: "5" },
  Command { id: Order.next_map, label: "Next map", keys: "m" },
  Command { id: Order.watch, label: "Watch them play", keys: "w" },
  Command { id: Order.undo, label: "Undo", keys: "mod+z" },
  Command { id: Order.redo, label: "Redo", keys: "mod+shift+z" },
]

var listener = shortcuts.Listener()

pub fn hear(event: KeyEvent) {
  order = @listener.press(event, @all) else return
  match order {
    :pick(tool) => brush.pick(tool)
    :next_map => board.show(HeatMap.all[(Int(board.map) + 1) % HeatMap.all.size])
    :watch => replay.toggle()
    :undo => plans.step_back()
    :redo => plans.step_forward()
  }
}
