// Why the exact times make no difference to the bands. None of this is run.
part of slide

proof fn same_ticks_play_alike(one: [Row], other: [Row]) {
  require have_same_ticks(one, other)
  claim every lanes: List<Lane> {
    if is_played_out(one, lanes) { is_played_out(other, lanes) }
  }

  prove every at, row in one {
    if row.body is :track(was) and other[at].body is :track(now) {
      every tick: Size { values_at(was, tick) == values_at(now, tick) }
    }
  } by {
    if row.body is :track(was) and other[at].body is :track(now) {
      tracks_send_alike(was, now, was.marks.size)
    }
  }
}

proof fn tracks_send_alike(one: Track, other: Track, count: Size) {
  require exact.keeps_ticks(:track(one), :track(other)) and count <= one.marks.size
  decreases count
  claim every tick: Size {
    one.marks[..count].filter(mark => mark.tick == tick).map(mark => mark.value)
      == other.marks[..count].filter(mark => mark.tick == tick).map(mark => mark.value)
  }

  if count > 0 { tracks_send_alike(one, other, count - 1) }
}

proof fn same_ticks_forget_alike(a: Bench, b: Bench) {
  require have_same_ticks(a.rows, b.rows)
  claim identical(exact.in_ticks(a.rows), exact.in_ticks(b.rows))
  claim a.outputs() == b.outputs()

  prove every row: Size { a.readers(row).is_empty() == b.readers(row).is_empty() }
}
