// Terms for the few claims that cover any page, even an index page or one that isn't sound. The
// tree's proofs use none of them, but only `Page.holds` and `Page.is_sound`.
part of page

// Whether this page gives `content` as the answer for a burrow at a time.
pub spec fn Page.answers(self, burrow: Int, time: Int, content: Content) -> Bool {
  @region.has(burrow, time)
    and any entry in @entries { entry.region.has(burrow, time) and entry.content == content }
}

// Whether no two entries hold for the same burrow at the same time.
spec fn Page.is_unambiguous(self) -> Bool {
  every i in 0..@entries.size, j in 0..i { not @entries[i].region.overlaps(@entries[j].region) }
}

// Whether the update's burrow has entries of its own only, and the update is later than them all.
spec fn Page.comes_before(self, update: Update) -> Bool {
  every entry in @entries {
    if entry.region.burrows.has(update.burrow) {
      entry.region.burrows == only(update.burrow)
        and entry.region.times.start < update.time
        and (entry.region.is_current() or entry.region.times.end <= update.time)
    }
  }
}
