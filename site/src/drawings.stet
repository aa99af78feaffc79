// The drawings of a sheet of paper and of a block.
import colors { Color }
import ../../share/color { Rgb }
import ../../share/inks { Ink }

pub fn css_color(shade: Rgb) -> Color {
  colors.rgb(color.red(shade), color.green(shade), color.blue(shade))
}

// A picture on paper, with a cross on each cell that's `stuck`.
pub view Sheet(side: Int, picture: [Rgb], label: Str, stuck: Set<Int> = Set()) {
  <div class="sheet">
    <svg viewBox="0 0 {side} {side}" role="img" aria-label={label}>
      for cell, shade in picture key cell {
        <rect x={cell % side} y={cell / side} width="1" height="1" fill="{css_color(shade)}"/>
      }
      for cell in stuck key cell {
        <g class="stuck" transform="translate({cell % side} {cell / side})">
          <path class="halo" d="M.3 .3l.4 .4m0 -.4l-.4 .4"/>
          <path d="M.3 .3l.4 .4m0 -.4l-.4 .4"/>
        </g>
      }
    </svg>
  </div>
}

// What's left of a block, seen from above.
pub view Block(side: Int, carved: Set<Int>) {
  <div class="block">
    <svg viewBox="0 0 {side} {side}" role="img" aria-label="The block">
      for cell in 0..side * side if not carved.has(cell) {
        <rect x={cell % side} y={cell / side} width="1" height="1"/>
      }
    </svg>
  </div>
}

pub view InkDab(ink: Ink) {
  <span class="dab" style.background-color="{css_color(ink.color)}"></span>
}
