// The words for all that commands print when they succeed, apart from the updates that `show` and
// `history` list.
import ./amendment { Amendment, Revision }
import ./amendment_tree { AmendmentPageSummary }
import ./audit { Findings, Survey, UpdatePageSummary }
import ./header { Header }
import ./notation { format_time }
import ./page
import ./region { Interval, all_times, unbounded }

fn describe_burrows(burrows: Interval) -> Text {
  if burrows.end == unbounded {
    "{burrows.start} and up"
  } else {
    "{burrows.start}-{burrows.end - 1}"
  }
}

fn describe_times(times: Interval) -> Text {
  start = if times.start == all_times.start { "the start" } else { format_time(times.start) }
  end = if times.end == unbounded { "now" } else { format_time(times.end) }
  "{start} to {end}"
}

fn describe_contents(summary: UpdatePageSummary) -> Text {
  if summary.level > 0 { return summary.entries.with_noun("child", "children") }
  "{summary.entries.with_noun("entry", "entries")}, {summary.copies} copied"
}

// Has a line for each page, indented below its parent. The root comes first.
fn updates_outline(pages: [UpdatePageSummary]) -> Text {
  var outline = ""
  for summary in pages {
    outline.add("  ".repeat(pages[0].level - summary.level))
    outline.add("{page.name(summary.region, summary.number)}: ")
    outline.add("burrows {describe_burrows(summary.region.burrows)}, ")
    outline.add("{describe_times(summary.region.times)}, {describe_contents(summary)}\n")
  }

  outline
}

// The same for the tree of amendments, whose pages each go on until the next on their level.
fn amendments_outline(pages: [AmendmentPageSummary]) -> Text {
  var outline = ""
  for summary in pages {
    (burrow, time) = summary.first
    (one, many) = if summary.level > 0 { ("child", "children") } else { ("entry", "entries") }
    outline.add("  ".repeat(pages[0].level - summary.level))
    outline.add("current page {summary.number}: ")
    outline.add("amendments from burrow {burrow} at {format_time(time)}, ")
    outline.add("{summary.entries.with_noun(one, many)}\n")
  }

  outline
}

pub fn describe_pages(survey: Survey) -> Text {
  updates_outline(survey.update_pages) + amendments_outline(survey.amendment_pages)
}

fn update_totals(settings: Header, pages: [UpdatePageSummary]) -> Text {
  leaves = pages.filter(summary => summary.level == 0)
  copies = leaves.sum(leaf => Int(leaf.copies))
  levels = Int(pages[0].level) + 1
  current_pages = pages.count(summary => summary.region.is_current())

  // Each time split seals one page. Each key split adds a current page, and so does each level.
  """
    page size: {settings.page_size}
    share: {settings.share}%
    updates: {leaves.sum(leaf => Int(leaf.entries)) - copies}
    copied entries: {copies}
    levels: {levels}
    current pages: {current_pages}
    sealed pages: {pages.size - current_pages}
    key splits: {current_pages - levels}
    time splits: {pages.size - current_pages}

    """
}

fn count_added(amendments: [Amendment]) -> Int { amendments.count(each => each.effect == :added) }

fn amendment_totals(revisions: [List<Amendment>], page_count: Size) -> Text {
  if revisions.is_empty() { return "" }

  added = revisions.sum(amendments => count_added(amendments))
  """
    revisions: {revisions.size}
    added updates: {added}
    withdrawn updates: {revisions.sum(amendments => amendments.size) - added}
    pages of amendments: {page_count}

    """
}

pub fn describe_check(settings: Header, found: Findings) -> Text {
  update_totals(settings, found.survey.update_pages)
    + amendment_totals(found.changes, found.survey.amendment_pages.size)
}

pub fn describe_load(recorded: Int, already_there: Int, still_withdrawn: Int) -> Text {
  apart = if still_withdrawn > 0 { ", {still_withdrawn} still withdrawn" } else { "" }
  "{recorded} recorded, {already_there} already there{apart}\n"
}

fn revision_counts(revision: Revision, amendments: [Amendment]) -> Text {
  added = count_added(amendments)
  "revision {revision}: {added} added, {amendments.size - added} withdrawn"
}

pub fn describe_amend(revision: Revision, amendments: [Amendment], passed_over: Size) -> Text {
  "{revision_counts(revision, amendments)}, {passed_over} passed over\n"
}

pub fn describe_rollback(amendments: [Amendment]) -> Text {
  put_back = count_added(amendments)
  "{put_back} put back, {amendments.size - put_back} taken out\n"
}

pub fn describe_revisions(revisions: [List<Amendment>]) -> Text {
  var list = ""
  for before, amendments in revisions { list.add("{revision_counts(before + 1, amendments)}\n") }
  list
}
