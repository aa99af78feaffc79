// Proves that a pin keeps its promise, by playing its steps as real turns. Nothing calls this code.
import ../share/press { Impression }
import ../share/trial { TrialStep }
import ./print { Move, Print, can_print, is_carved_on_grid, printable_means_can_print }

// The press accepts each step in turn, and the print then has the picture that the pin showed.
// State.rules proves that every saved print has sound pins.
pub fn follow_pin(edit print: Print, steps: [TrialStep], next_id: Str, now: Moment) {
  proved require print.has_sound_pins() and any pin in print.pins { identical(pin.steps, steps) }
  claim succeeds
  claim every cell: Int {
    press.color_at(print.impressions(), cell)
      == press.color_at(trial.pulled((old print).impressions(), steps), cell)
  }

  spec first = print
  before = print.impressions()
  prove can_print(first.design, first.layers, steps)
  proof printable_means_can_print(first.design, first.layers, before, steps)
  prove every i in 0..steps.size { trial.block_lasts(first.design, before, steps, i) }
  for done, step in steps {
    invariant identical(print.design, first.design)
      and is_carved_on_grid(print.design, print.layers)
    invariant print.layers.size == before.size + done
    invariant every i, layer in before { identical(print.layers[i].impression, layer) }
    invariant every i in 0..done {
      print.layers[before.size + i].impression.ink == steps[i].ink and every cell: Int {
        print.layers[before.size + i].impression.carved.has(cell)
          == trial.is_carved_by(before, steps, i + 1, cell)
      }
    }

    invariant done == steps.size or print.stage is :on_press(_)

    turn = print.turn() else fail Finished {}
    print.play(
      turn.member_id,
      Move { turn_number: turn.number, ink: step.ink, cuts: step.cuts },
      next_id,
      now,
    )
    spec carved = print.layers[print.layers.size - 1].impression.carved
    prove every cell: Int {
      carved.has(cell) == trial.is_carved_by(before, steps, done + 1, cell)
    }

    prove every cell in carved { 0 <= cell < print.design.target.size }
    prove if done + 1 < steps.size { trial.block_lasts(first.design, before, steps, done + 1) }
    prove if done + 1 < steps.size {
      any cell in 0..print.design.target.size { not carved.has(cell) }
    }

    proof a_cell_left_is_not_all_carved(carved, print.design.target.size)
  }

  (real, shown) = (print.impressions(), trial.pulled(before, steps))
  prove every cell: Int { press.color_at(real, cell) == press.color_at(shown, cell) } by {
    same_layers_same_color(real, shown, cell)
  }
}

type Finished {}

proof fn a_cell_left_is_not_all_carved(carved: Set<Int>, cell_count: Size) {
  require every cell in carved { 0 <= cell < cell_count }
  claim if carved.size == cell_count {
    every cell in 0..cell_count { carved.has(cell) }
  }

  grid = range_list(0, cell_count)
  prove every cell in carved.keys() { grid[cell] == cell }
  proof pigeonhole(carved.keys(), cell => cell, grid)
}

proof fn same_layers_same_color(a: [Impression], b: [Impression], cell: Int) {
  require a.size == b.size
  require every i in 0..a.size {
    a[i].ink == b[i].ink and a[i].carved.has(cell) == b[i].carved.has(cell)
  }

  claim press.color_at(a, cell) == press.color_at(b, cell)

  if a.size > 0 {
    same_layers_same_color(a[..a.size - 1], b[..b.size - 1], cell)
  }
}
