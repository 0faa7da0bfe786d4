// A stop is the comma, period, ? or ! that ends a quoted title, as in “Ode,” 14 or “Help!” See Joy.

pub const closing_quotes: List<Text> = ["”", "’", `"`, "'"]

// Finds the stop that `mask` ends with. It's inside the closing marks, or is a period after them.
pub fn find_stop(mask: Str) -> Size? {
  if mask.strip_suffix(".") is some(quoted) {
    return if find_closing_quotes(quoted) is none { none } else { quoted.size }
  }

  end = try find_closing_quotes(mask)
  if mask[..end].bytes.last() is some(',' | '.' | '?' | '!') { end - 1 } else { none }
}

// Finds the quotation marks that `mask` ends with. Unless there's a title for them to close, they
// may open one or be an apostrophe, as in `novels,"1984"` and "Warner Bros.'".
fn find_closing_quotes(mask: Str) -> Size? {
  var end = mask.size
  while closing_quotes.first_where(quote => mask[..end].ends_with(quote)) is some(quote) {
    end -= quote.size
  }

  if end == mask.size { return none }
  is_opened = ["“", "‘", "’", `"`, "'"].any(quote => mask[..end].contains(quote))
  if is_opened or mask[end..].contains("”") { end } else { none }
}

// The last byte, as it would be if a stop stood after its quotation marks.
pub fn last_mark(mask: Str) -> u8? { mask.get(find_stop(mask) else mask.size - 1) }
