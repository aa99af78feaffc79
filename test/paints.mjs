#!/usr/bin/env node
// Paints with the browser's own color picker open, which a scene's tab can't do. The press that
// closes it reaches the page before the picker's `change` does.
import { cell, expect, openDesigner, withTab } from "./support/chromium.mjs"

// Each cell's color, such as "#80ffbf".
function board() {
  return [...document.querySelectorAll(".cell")].map(it =>
    "#" + it.style.backgroundColor.match(/\d+/g).map(n => Number(n).toString(16).padStart(2, "0")).join(""))
}

await withTab(async tab => {
  // This tells the page just what the picker does when it's moved.
  async function openPickerAt(color) {
    await tab.click("[type=color]")
    await tab.run(color => {
      const picker = document.querySelector("[type=color]")
      picker.value = color
      picker.dispatchEvent(new Event("input", { bubbles: true }))
    }, color)
  }

  async function expectPainted(what, count, color) {
    const painted = (await tab.run(board)).slice(0, count)
    expect(
      painted.length === count && painted.every(it => it === color),
      `${what} should paint ${count} cells ${color}, but they're ${[...new Set(painted)]}`,
    )
  }

  await openDesigner(tab)
  await tab.click("button", "Patch")
  await openPickerAt("#80ffbf")
  await tab.click(cell(5, 5))
  await expectPainted("a patch", 144, "#80ffbf")

  await tab.click("button", "Cell")
  await openPickerAt("#ff8080")
  await tab.drag(cell(1, 1), cell(1, 6))
  await expectPainted("a drag", 6, "#ff8080")
})
