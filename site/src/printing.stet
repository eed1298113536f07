// What the page does for paper's sake. In style.css, `screen-only` and `paper-only` hide an element
// on the other medium.
//
// Each sheet of a printed grid has to say whose quotes it has, so the browser has to repeat a
// trade's headings. Chromium leaves out any button when it repeats a heading, and doesn't repeat
// one at all if it takes over a quarter of the sheet. test/printed_pages.py checks both.

// Draws `button` on the screen if the person may press it. The words in `children` take its place
// on paper, and for everyone else. Any other attributes go on those words.
pub view ButtonOrWords(may_press: Bool, button: view(), children: view(), ...span) {
  if may_press { button() }
  <span class.paper-only={may_press} ...>children()</span>
}

// A printed column has room for about a dozen characters on a line, and a heading can spare three
// lines for a company's name. A longer name is printed in small type, to keep its heading short.
const longest_full_size_name = 36

pub fn is_long_name(company: Str) -> Bool { company.char_count() > longest_full_size_name }
