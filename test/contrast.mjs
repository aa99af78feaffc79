#!/usr/bin/env node
// Plays with forced colors on, as in a Windows contrast theme, and reads the screen's pixels.
// With SHOTS set to a folder, it also saves what it looked at there.
import { writeFileSync } from "node:fs"
import { withTab } from "./support/chromium.mjs"

function expect(holds, complaint) {
  if (holds) return
  console.error(complaint)
  process.exitCode = 1
}

const hex = color => "#" + Buffer.from(color).toString("hex")
const middle = box => [box.x + box.width / 2, box.y + box.height / 2]
const cell = (row, column) => `[aria-label="Row ${row}, column ${column}"]`

await withTab(async tab => {
  async function look(scheme, forced = "active") {
    const features = [
      { name: "prefers-color-scheme", value: scheme },
      { name: "forced-colors", value: forced },
    ]
    await tab.send("Emulation.setEmulatedMedia", { features })
    return tab.screenshot()
  }

  // Each of `colors` is a selector, and the color that's expected in the middle of its match.
  async function check(screen, colors) {
    for (const scheme of ["light", "dark"]) {
      const shot = await look(scheme)
      if (process.env.SHOTS) writeFileSync(`${process.env.SHOTS}/${screen}-${scheme}.png`, shot.png)
      for (const [selector, color] of Object.entries(colors)) {
        const shown = hex(shot.at(...middle(await tab.find(selector))))
        expect(shown === color, `${screen}, ${scheme}: ${selector} is ${shown}, and not ${color}`)
      }
    }
  }

  await tab.type("[name=email]", "admin@example.com")
  await tab.type("[name=password]", "a-password")
  await tab.click("form button", "Sign in")
  await tab.type(".clubs input", "Night Owls")
  await tab.click("button", "Found a club")
  await tab.click("a", "New print")
  await tab.click("button", "Sailboat")
  await check("designer", {
    [cell(1, 5)]: "#395ea0",
    ".paints > :nth-child(1) .swatch": "#faf5eb",
    ".paints > :nth-child(2) .swatch": "#9cd4e8",
    ".paints > :nth-child(4) .swatch": "#395ea0",
    ".paints > :nth-child(5) .swatch": "#3c785a",
    ".shelf > :first-child .dab": "#ffee70",
  })

  // In a club of one, the next turn is the host's too.
  await tab.click("button", "Night owl")
  await tab.type("[name=title]", "Night owl")
  await tab.click("button", "Start the print")
  await tab.find(".carving")
  await tab.click(cell(2, 2))
  await tab.click("button", "Print in Marigold")
  await tab.click("button", "Carve and print")
  await tab.find(".cell.carved")
  await check("turn", {
    [cell(6, 5)]: "#faf5eb",
    [cell(2, 15)]: "#fbbb4c",
    ".ink-choices > :first-child .dab": "#5470d0",
    ".ink-choices > :last-child .dab": "#96705a",
  })
})
