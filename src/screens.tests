// What the scenes share for working the page, and for reading back what it shows.
import csv
import test_tabs { BrowserTab, css }

// ## The panel for readings

pub const reading_field = "Reading in millimeters"

pub fn save(tab: BrowserTab, text: Str) {
  tab.type(reading_field, text)
  tab.click("Save the reading")
}

pub fn prompt(tab: BrowserTab) -> List<Text> { tab.texts(css(".prompt .eyebrow, .prompt h2")) }

// ## Corrections
// `number` counts the steps from 1, as the page does.

pub fn insert_before(tab: BrowserTab, number: Int, out: Str, back: Str? = none) {
  tab.click("Correct step {number}")
  tab.click("Insert a step before it")
  tab.type("Out in millimeters", out)
  if back is some(text) { tab.type("Back in millimeters", text) }
  tab.click("Save")
}

pub fn remove(tab: BrowserTab, number: Int) {
  tab.click("Correct step {number}")
  tab.click("Remove this step")
  tab.click("Remove it")
}

// ## Figures, tables, charts and downloads

pub fn figures(tab: BrowserTab) -> List<Text> { tab.texts(css(".stats dd")) }

// The heights in the table of readings.
pub fn heights(tab: BrowserTab) -> List<Text> { tab.texts(css(".readings b")) }

// The text of each cell of a table, by row.
pub fn table_rows(tab: BrowserTab, table: Str) -> List<Text> {
  (cells, row_count) =
    (tab.texts(css("{table} tbody td")), tab.count(css("{table} tbody tr:has(td)")))
  cells.chunks(cells.size / row_count).map(row => row.join(" | "))
}

pub fn drawn(tab: BrowserTab, shape: Str) -> Text? { tab.attribute(css(shape), "points") }

pub fn point_across(tab: BrowserTab, chart: Str, fraction: F64) {
  area = css("{chart} .plot-area")
  tab.point_at(area, tab.bounding_box(area).width * fraction, 20.0)
}

// The rows of the last file of readings that was downloaded, without the ids in them.
pub fn downloaded_rows(tab: BrowserTab) -> List<Text> {
  text = (tab.downloads().last() else panic("nothing was downloaded")).text()
  csv.rows(text, ',').map(cells => (cells[..5] + cells[6..]).join(","))
}
