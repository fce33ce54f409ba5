// Sends a list a page at a time. A pinned count never changes, so a position is all the cursor that
// a client needs.

pub const max_rows = 1_000

pub type Limit = Int where 1 <= it <= max_rows

pub data Page { skip: Size = 0, limit: Limit = 100 }

// The positions from `start` up to `end`, which isn't included.
fn Page.bounds(self, size: Size) -> (Size, Size) {
  // A page starts where it was asked to, and is full unless the list ends first.
  claim result.0 <= result.1 <= size
  claim if @skip <= size { result.0 == @skip } else { result.0 == size }
  claim result.1 - result.0 == @limit or (result.1 == size and result.1 - result.0 < @limit)

  start = min(@skip, size)
  (start, min(start + @limit, size))
}

// Returns a line that begins with `heading`, and then a line for each of this page's items.
pub fn Page.reply<T>(self, heading: Str, items: [T], row: fn(T) -> Text) -> Text {
  (start, end) = @bounds(items.size)
  next: Text = if end < items.size { "{end}" } else { "none" }
  var reply = "OK {heading} rows={end - start} of={items.size} next={next}"
  for item in items[start..end] { reply.add("\n{row(item)}") }
  reply
}
