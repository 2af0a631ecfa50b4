// Why writing a log's open segments again keeps the rules on growing.

part of growth

spec fn is_open_from(written: Series, first: Int) -> Bool {
  0 <= first and every i in first..written.size() { not is_settled(written, i) }
}

// Whether the body has the log's first `count` segments, and then others that store these readings.
spec fn is_rewritten(body: [u8], log: Archive, count: Size, readings: [u64]) -> Bool {
  any added: Series { is_rewritten_as(added, body, log, count, readings) }
}

spec fn is_rewritten_as(
  added: Series,
  body: [u8],
  log: Archive,
  count: Size,
  readings: [u64],
) -> Bool {
  open = log.place(count)
  body == log.body[..open.offset] + added.encoding()
    and added.stores(readings, grid.read_back(open.in_force))
}

proof fn rewriting(
  body: [u8],
  log: Archive,
  written: Series,
  count: Size,
  open: [u64],
  batch: [u64],
) {
  require log.lists(written), count <= written.size(), is_open_from(written, count)
  require written.first(count).readings() + open == written.readings() + batch
  require is_rewritten(body, log, count, open)

  claim is_grown_from(body, written, batch)

  if count < written.size() { series.splits_at(written, count) }
  prove every added: Series {
    if is_rewritten_as(added, body, log, count, open) {
      grown = written.first(count).followed_by(added)
      body == grown.encoding() and extends(grown, written, batch)
    }
  } by {
    series.joining(written, count, added)
  }
}
