part of slots

// There's only one way to lay songs out.
pub proof fn layout_is_unique(a: [Play], b: [Play], wanted: [Play], announcements: [Announcement]) {
  require is_laid_out(a, wanted, announcements), is_laid_out(b, wanted, announcements)
  claim a == b

  prove every i in 0..a.size { a[i] == b[i] }
}

pub proof fn layout_is_in_order(laid: [Play], wanted: [Play], announcements: [Announcement]) {
  require is_laid_out(laid, wanted, announcements)
  claim plays_are_in_order(laid)
}

// If the first songs already fit where they're wanted, they stay there.
pub proof fn layout_leaves_what_fits(
  laid: [Play],
  wanted: [Play],
  announcements: [Announcement],
  count: Size,
) {
  require is_laid_out(laid, wanted, announcements), count <= wanted.size
  require every i in 0..count {
    end_before(wanted, i) <= wanted[i].start
      and is_clear(announcements, wanted[i].start, wanted[i].track.seconds)
  }

  claim every i in 0..count { laid[i] == wanted[i] }

  if count > 0 {
    layout_leaves_what_fits(laid, wanted, announcements, count - 1)
  }
}

pub proof fn layout_keeps_lengths(laid: List<Play>, wanted: [Play], announcements: [Announcement]) {
  require is_laid_out(laid, wanted, announcements)
  claim laid.sum(play => play.track.seconds) == wanted.sum(play => play.track.seconds)
}
