#!/usr/bin/env node
// Plays with forced colors on, as in a Windows contrast theme, and reads the screen's pixels.
// With SHOTS set to a folder, it also saves what it looked at there.
import { writeFileSync } from "node:fs"
import { cell, expect, openDesigner, withTab } from "./support/chromium.mjs"

const hex = color => "#" + Buffer.from(color).toString("hex")
const middle = box => [box.x + box.width / 2, box.y + box.height / 2]

// Whatever the page gives a color or draws as a picture, and where it is. A cell's box takes in the
// ring that shows the focus. Any other leaves out its edge, which may follow the theme.
function artwork() {
  const drawn = document.querySelectorAll("[style*=background], [type=color], svg[role=img]")
  return [...drawn].filter(it => it.checkVisibility()).map(it => {
    const { x, y, width, height } = it.getBoundingClientRect()
    const inset = it.matches(".cell") ? -4 : Math.min(width / 4, 5)
    const name = `${it.getAttribute("class") ?? it.tagName} ${it.ariaLabel ?? it.parentNode.textContent}`
    return { name, x: x + inset, y: y + inset, width: width - 2 * inset, height: height - 2 * inset }
  })
}

// The share of a box's pixels that differ. A theme's borders move and shrink things a little, so
// the box is scaled to fit, and a neighboring pixel will do.
function difference(usual, from, forced, to) {
  const near = [-1, 0, 1].flatMap(across => [-1, 0, 1].map(down => [across, down]))
  let differing = 0
  for (let y = 0; y < from.height; y++) {
    for (let x = 0; x < from.width; x++) {
      const wanted = usual.at(from.x + x, from.y + y)
      const [left, top] = [to.x + x * to.width / from.width, to.y + y * to.height / from.height]
      const matches = ([across, down]) =>
        forced.at(left + across, top + down).every((it, i) => Math.abs(it - wanted[i]) <= 40)
      if (!near.some(matches)) differing++
    }
  }
  return differing / (from.width * from.height)
}

// Words that have opted out of the theme's colors, and choices that are marked wrongly.
function offTheme() {
  const probe = document.body.appendChild(document.createElement("i"))
  probe.style.forcedColorAdjust = "none"
  const [highlight, ...forText] = ["Highlight", "HighlightText", "CanvasText", "ButtonText"].map(name => {
    probe.style.color = name
    return getComputedStyle(probe).color
  })
  probe.remove()

  const words = [...document.querySelectorAll("main *")].filter(it => {
    const { forcedColorAdjust, color } = getComputedStyle(it)
    const hasWords = [...it.childNodes].some(node => node instanceof Text && node.data.trim())
    return hasWords && forcedColorAdjust === "none" && !forText.includes(color)
  })
  const choices = [...document.querySelectorAll(".paints > *, .ink-choices > *")].filter(it =>
    it.matches("[aria-pressed=true], .chosen") !== (getComputedStyle(it).backgroundColor === highlight))
  return [
    ...words.map(it => `"${it.textContent}" isn't in the theme's colors`),
    ...choices.map(it => `"${it.textContent}" should be highlighted exactly when it's chosen`),
  ]
}

await withTab(async tab => {
  async function look(scheme, forced) {
    const features = [
      { name: "prefers-color-scheme", value: scheme },
      { name: "forced-colors", value: forced },
    ]
    await tab.send("Emulation.setEmulatedMedia", { features })
    return [await tab.screenshot(), await tab.run(artwork)]
  }

  // All of a screen's artwork has to look as it does without forced colors, and the rest has to
  // follow the theme. Each of `colors` is a selector, and the color in the middle of its match.
  async function check(screen, colors = {}) {
    const [usual, usualBoxes] = await look("light", "none")
    expect(usualBoxes.length > 0, `${screen} has no artwork`)
    for (const scheme of ["light", "dark"]) {
      const [shot, boxes] = await look(scheme, "active")
      if (process.env.SHOTS) writeFileSync(`${process.env.SHOTS}/${screen}-${scheme}.png`, shot.png)
      for (const [selector, color] of Object.entries(colors)) {
        const shown = hex(shot.at(...middle(await tab.find(selector))))
        expect(shown === color, `${screen}, ${scheme}: ${selector} is ${shown}, and not ${color}`)
      }

      const changed = boxes.filter((box, i) => difference(usual, usualBoxes[i], shot, box) > 0.02)
      expect(
        changed.length === 0,
        `${screen}, ${scheme}: ${changed.length} of ${boxes.length} look different, such as ${changed[0]?.name}`,
      )
      for (const complaint of await tab.run(offTheme)) expect(false, `${screen}, ${scheme}: ${complaint}`)
    }
  }

  await tab.find(".demo")
  await check("welcome")
  await openDesigner(tab)
  await tab.click("button", "Sailboat")
  await check("designer", {
    [cell(1, 5)]: "#395ea0",
    ".paints > :nth-child(1) .swatch": "#faf5eb",
    ".paints > :nth-child(2) .swatch": "#9cd4e8",
    ".paints > :nth-child(4) .swatch": "#395ea0",
    ".paints > :nth-child(5) .swatch": "#3c785a",
    ".shelf > :first-child .dab": "#ffee70",
  })
  await tab.click(".paints label")
  await tab.press("Escape", 27)
  await tab.find(".paints .chosen")
  await check("any-color")

  // In a club of one, the next turn is the host's too.
  await tab.click("button", "Night owl")
  await tab.type("[name=title]", "Night owl")
  await tab.click("button", "Start the print")
  await tab.find(".carving")
  await tab.click(cell(2, 2))
  await tab.click("button", "Print in Marigold")
  await tab.click("button", "Carve and print")
  await tab.find(".cell.carved")
  await check("turn", {
    [cell(6, 5)]: "#faf5eb",
    [cell(2, 15)]: "#fbbb4c",
    ".ink-choices > :first-child .dab": "#5470d0",
    ".ink-choices > :last-child .dab": "#96705a",
  })

  // The block now has a cell with each mark, and one with the focus.
  await tab.click("label", "Dot the cells")
  await tab.click(cell(8, 8))
  await tab.click(cell(4, 8))
  await tab.press("ArrowRight", 39)
  for (const mark of [".hint", ".stuck", "[aria-checked=true]:not(.stuck)", ":focus-visible"]) {
    await tab.find(`.cell${mark}`)
  }
  await check("marks")

  await tab.click("button", "Your trial")
  await tab.click("button", "Add a step")
  await tab.click("button", "Pin it up")
  await tab.find(".pins")
  await check("trial")

  // The drawing of the block then has much of its wood showing.
  await tab.click("button", "The press")
  await tab.click("button", "Patch")
  await tab.click(cell(10, 8))
  await tab.click("button", "Print in Ultramarine")
  await tab.click("button", "Carve and print")
  await tab.find("button", "Print in Umber")
  await tab.click("button", "Finish")
  await tab.click("button", "Finish it")
  await tab.find(".block")
  await check("finished")
})
