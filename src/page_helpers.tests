// What scenes share for working a tab and reading it back. server_helpers.tests sets up their
// games.
import test_tabs { BrowserTab, css }
import ../share/inks { Ink }
import ../share/press { OwlColor, owl_cells }

// ## The designer

pub fn choose_example(tab: BrowserTab, example: Str) {
  tab.click(css("button[aria-label='{example}']"))
}

pub fn inks_of(tab: BrowserTab) -> List<Text> { tab.texts(css(".ink-order li")) }

pub fn press_start(tab: BrowserTab, title: Str) {
  tab.type("Title", title)
  tab.click("Start the print")
}

// ## The block

pub fn tick(tab: BrowserTab, cells: [(Int, Int)]) {
  for (row, column) in cells { tab.click("Row {row}, column {column}") }
}

pub fn ticked(tab: BrowserTab) -> Int { tab.count(css(".cell[aria-checked=true]")) }

// Ticks all of the Night owl's cells of one color, a patch at a time.
pub fn tick_owl(tab: BrowserTab, shade: OwlColor) {
  tab.click("Patch")
  for cell in owl_cells(shade) {
    if not tab.is_checked(css("#cell-{cell}")) { tab.click(css("#cell-{cell}")) }
  }

  tab.click("Cell")
}

pub fn print_in(tab: BrowserTab, ink: Str) {
  tab.click("Print in {ink}")
  tab.click("Carve and print")
}

// ## Trials

pub fn add_step(tab: BrowserTab, carved: OwlColor, ink: Ink) {
  tab.click("Add a step")
  tick_owl(tab, carved)
  tab.click(ink.label)
}

pub fn build_good_trial(tab: BrowserTab) {
  tab.click("Your trial")
  add_step(tab, :paper, :marigold)
  add_step(tab, :gold, :umber)
  add_step(tab, :brown, :ultramarine)
}

pub fn build_rash_trial(tab: BrowserTab) {
  tab.click("Your trial")
  add_step(tab, :paper, :umber)
}

pub fn results(tab: BrowserTab) -> List<Text> { tab.texts(css(".trial-steps .result")) }

// ## Reading the screen

// Reads a drawing of the meadow's size back from the page, with a letter for each cell and a space
// between rows. The letters are for Paper, Yellow, Green and Blue.
pub fn drawn(tab: BrowserTab, figure: Str) -> Text {
  var letters = ""
  for cell in 0..16 {
    if cell > 0 and cell % 4 == 0 { letters.add(" ") }
    fill = tab.attribute(css("{figure} rect[x='{cell % 4}'][y='{cell / 4}']"), "fill")
    letters.add(match fill else "" {
      "#faf5ebff" => "P"
      "#fbe668ff" => "Y"
      "#9dca82ff" => "G"
      "#9cd4e8ff" => "B"
      else => "?"
    })
  }

  letters
}

pub fn scores(tab: BrowserTab) -> List<Text> { tab.texts(css(".scores dd")) }

pub fn warning(tab: BrowserTab) -> Text { tab.texts(css(".ink-warning")).join("") }

// Whether all of it is between the top bar and the bottom of a window that's 800 high.
pub fn is_in_view(tab: BrowserTab, selector: Str) -> Bool {
  (bar, box) = (tab.bounding_box(css(".shell > header")), tab.bounding_box(css(selector)))
  bar.y + bar.height <= box.y <= 800.0 - box.height
}
