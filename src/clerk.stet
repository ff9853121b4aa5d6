// Reads the lines that the clerk writes in a log.

import ./channels
import ./entry { Entry }
import ./slip

pub type ClerksEntry = Entry where it is :bag(_) | :recount(_) | :declared(_, _)

// A line that can't be skipped, since it may have been meant to begin a bag or give its slip.
pub table BadLine  | message: LogLine {
  unknown          | "expected a line that begins with >, <, #, bag, recount or declared"
  bag_in_frame     | "a bag line seems to be joined to this frame"
  recount_in_frame | "a recount line seems to be joined to this frame"
  slip_in_frame    | "a declared line seems to be joined to this frame"
  unnamed_bag      | "this bag has no name"
  bad_slip         | "expected a country and an amount under a billion, as in declared US 1,250.00"
}

fn declaration(text: [u8]) -> ClerksEntry? {
  [country, amount] = text.words().list() else return none
  :declared(try channels.decode_country(country), try slip.parse_amount(amount))
}

// Takes a line with no spaces around it.
pub fn read(text: [u8]) -> ClerksEntry {
  keyword = text[..text.find_where(byte => byte.is_space()) else text.size]
  rest = text[keyword.size..].trim()
  if keyword == "declared" { return declaration(rest) else fail BadLine.bad_slip }
  if keyword != "bag" and keyword != "recount" { fail BadLine.unknown }
  if rest.is_empty() { fail BadLine.unnamed_bag }
  if keyword == "bag" { :bag(rest) } else { :recount(rest) }
}

// A frame that's cut off may have run into one of the clerk's lines.
pub fn refuse_if_joined(damaged_frame: [u8]) {
  if damaged_frame.contains("bag") { fail BadLine.bag_in_frame }
  if damaged_frame.contains("recount") { fail BadLine.recount_in_frame }
  if damaged_frame.contains("declared") { fail BadLine.slip_in_frame }
}
