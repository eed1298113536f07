// Writes a bid's total, its lines and its cost by trade as a file for a spreadsheet.
import browser
import csv
import ../../src/review { Review }
import ./cost_by_trade { cost_lines_of }
import ./ledger { lines_of }
import ./markup_words { kind_text }
import ./trades { label_of }

// The gaps, the open overlaps and the blank lump sums are listed too, so that the total of an
// unfinished bid can't pass for a finished one.
pub fn file_of(bid: Review) -> File {
  var out = csv.Writer.for_people(',', [:words, :words, :words, :general])
  out.write_row(["Priced by", "Covers", "Notes", "Amount"])
  for line in lines_of(bid) {
    out.write_row([line.name, line.covers, line.notes, "{line.amount}"])
  }

  for item in bid.items {
    match item.coverage {
      :gap => out.write_row(["Not covered", label_of(bid, item), "", ""])
      :overlap => out.write_row(["Priced twice", label_of(bid, item), "", ""])
      :quoted | :allowance | :acknowledged => {}
    }
  }

  out.write_row(["Cost", "", "", "{bid.summary.cost}"])
  for line in bid.markups {
    (name, pricing) = (line.markup.rule.name, line.markup.rule.pricing)
    if pricing.is_blank() {
      out.write_row(["Not priced", name, kind_text(pricing), ""])
    } else {
      out.write_row(["Markup", name, kind_text(pricing), "{line.amount}"])
    }
  }

  signature = if bid.signing is :signed(stamp) { "Signed by {stamp.person}" } else { "Not signed" }
  out.write_row(["Bid total", bid.details.project, signature, "{bid.summary.total}"])

  if not bid.items.is_empty() {
    out.write_row(["Cost by trade", "Trade", "Notes", "Subtotal"])
    for line in cost_lines_of(bid) {
      name = if line.kind is :cost { "All trades" } else { line.name }
      notes = [copy line.gaps, copy line.note].filter_map(note => copy note).join(". ")
      out.write_row([line.kind.label, name, notes, "{line.amount}"])
    }
  }

  // Excel needs this mark to read the text as UTF-8.
  File(["\u{feff}{out.take_text()}"], "{bid.details.project}.csv")
}
