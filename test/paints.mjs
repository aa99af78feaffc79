#!/usr/bin/env node
// Paints with the browser's own color picker open, which a scene's tab can't do. The press that
// closes it reaches the page before the picker's `change` does.
import { cell, expect, openDesigner, until, withTab } from "./support/chromium.mjs"

// Each cell's color, such as "#80ffbf".
function board() {
  return [...document.querySelectorAll(".cell")].map(it =>
    "#" + it.style.backgroundColor.match(/\d+/g).map(n => Number(n).toString(16).padStart(2, "0")).join(""))
}

await withTab(async tab => {
  // This tells the page just what the picker does when it's moved.
  async function openPickerAt(color) {
    await tab.click("[type=color]")
    await tab.run(color => {
      const picker = document.querySelector("[type=color]")
      picker.value = color
      picker.dispatchEvent(new Event("input", { bubbles: true }))
    }, color)
  }

  async function expectPainted(what, count, color) {
    const painted = (await tab.run(board)).slice(0, count)
    expect(
      painted.length === count && painted.every(it => it === color),
      `${what} should paint ${count} cells ${color}, but they're ${[...new Set(painted)]}`,
    )
  }

  await openDesigner(tab)
  await tab.click("button", "Patch")
  await openPickerAt("#80ffbf")
  await tab.click(cell(5, 5))
  await expectPainted("a patch", 144, "#80ffbf")

  await tab.click("button", "Cell")
  await openPickerAt("#ff8080")
  await tab.drag(cell(1, 1), cell(1, 6))
  await expectPainted("a drag", 6, "#ff8080")

  // Here the picker itself is moved, by its keys. Escape takes the move back, and then closes it.
  const closings = {
    "nothing": [],
    "Enter": [["Enter", 13]],
    "Escape": [["Escape", 27], ["Escape", 27]],
  }
  const strokes = {
    "a press": [1, () => tab.click(cell(1, 1))],
    "a drag": [6, () => tab.drag(cell(1, 1), cell(1, 6))],
  }
  const swatch = () => tab.run(() => document.querySelector(".chosen .swatch").value)
  for (const [closing, keys] of Object.entries(closings)) {
    for (const [stroke, [count, make]] of Object.entries(strokes)) {
      await tab.click("button", "Clear")
      await tab.click("[type=color]")
      const before = await swatch()
      await until("the picker to move", async () => {
        await tab.press("ArrowDown", 40)
        return await swatch() !== before
      })
      for (const key of keys) await tab.press(...key)
      await make()
      await expectPainted(`${stroke} after ${closing}`, count, await swatch())
    }
  }
})
