// What a person reads from the page.
import test_tabs { BrowserTab, css }

pub fn headline(tab: BrowserTab) -> Text { tab.texts(css(".summary h2")).join("") }

// The headline, and each sentence under it.
pub fn verdict(tab: BrowserTab) -> List<Text> { tab.texts(css(".summary [role=status] > *")) }

pub fn working(tab: BrowserTab) -> Text { tab.texts(css(".working dd")).join(" ") }

pub table EventColumn | position: Int {
  event               | 1
  distance            | 2
  loss                | 3
  reflectance         | 4
  place               | 5
}

pub fn event_column(tab: BrowserTab, column: EventColumn) -> List<Text> {
  tab.texts(css(".events tbody td:nth-child({column.position})"))
}

pub fn total(tab: BrowserTab) -> Text { tab.texts(css(".events .total")).join("") }

// The close-up's heading.
pub fn heading(tab: BrowserTab) -> Text { tab.texts(css(".close-up h2 span:last-child")).join("") }

// The close-up's heading, and each sentence under it.
pub fn close_up(tab: BrowserTab) -> List<Text> {
  tab.texts(css(".close-up h2 span:last-child, .close-up .explanation"))
}

// The first column has the boxes to tick.
pub table PoleColumn | position: Int {
  pole               | 2
  route              | 3
  coil               | 4
  fiber              | 5
  tie                | 6
  slack              | 7
}

pub fn pole_column(tab: BrowserTab, column: PoleColumn) -> List<Text> {
  tab.texts(css(".pole-table tbody td:nth-child({column.position})"))
}

pub fn number_in(tab: BrowserTab, target: Str, name: Str) -> F64 {
  tab.attribute(target, name)?.to_float() else panic("{target} has no {name}")
}

pub fn x_of_pole(tab: BrowserTab, drawing: Str, name: Str) -> F64 {
  number_in(tab, css("{drawing} .poles text", text: name), "x")
}

pub fn x_of_mark(tab: BrowserTab, mark: Str) -> F64 {
  transform = tab.attribute(css(mark), "transform") else panic("there's no {mark}")
  transform.replace("translate(", "").cut(' ').0.to_float() else panic("it's a number")
}
