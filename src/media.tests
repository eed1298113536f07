// The screens and the paper on which the tests measure a page.
import test_tabs { BrowserTab }
import ./workbench { Workbench }

// A Letter or A4 page is about this wide, inside its margins.
pub table Medium | width: Int {
  wide           | 1_280
  phone          | 390
  small_phone    | 360
  smallest_phone | 320
  paper          | 700
}

pub const usual_media: [Medium] = [:wide, :phone, :paper]

pub fn show_on(tab: BrowserTab, medium: Medium) {
  tab.resize(medium.width, 900)
  tab.set_printing(medium is :paper)
}

pub fn print_preview(reader: Workbench, tab_name: Str) -> BrowserTab {
  tab = reader.open(tab_name)
  show_on(tab, :paper)
  tab
}
