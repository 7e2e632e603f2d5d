// Keeps the tables within the caller's limit.
part of building

// The most entries that the tables may have. Each level spends its own before it makes them.
type Budget { limit: Size, spent: Int = 0 }

fn Budget.spend(edit self, entries: i128) fails LayoutError {
  if entries > @limit - @spent { fail :tables_too_large(@limit) }
  @spent += Int(entries)
}

// Fails if the next level can't have this many separate pieces, so that no more of them are stored.
// Each will need an entry, unless it's the band.
fn Budget.check_pieces(self, pieces: Size) fails LayoutError {
  if pieces - 1 > @limit - @spent { fail :tables_too_large(@limit) }
}
