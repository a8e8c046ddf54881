// Reading back what a tab shows.
import test_tabs { BrowserTab, css }

// The names at one table of the seating, as in "A B C".
pub fn at_table(tab: BrowserTab, number: Int) -> Text {
  tab.texts(css("[aria-label='Table {number}'] li b")).join(" ")
}

// The text of each cell in one column of the table that's on the screen. The first column is 1.
pub fn column(tab: BrowserTab, number: Int) -> List<Text> {
  tab.texts(css("tbody tr > :nth-child({number})"))
}

// The lines of a card on the home page, as in "Your next evening / Table 2 / With I and E".
pub fn card(tab: BrowserTab, label: Str) -> Text {
  tab.texts(css("[aria-label='{label}'] p")).join(" / ")
}
