// The times that reports have given to a network's streets, in place of the loaded ones.
//
// They're kept in pages, and versions share every page that no report between them touched. A
// network with no reports has no pages.
import ./streets { StreetMap, WayId }

pub const max_seconds = 86_400

pub type Seconds = u32 where it <= max_seconds

const page_size = 8192

// A page's entry is a time or one of these. Only a report's are ever `untouched`.
const usual = u32.max_value()
const untouched = usual - 1

fn entry_time(entry: u32) -> Seconds? { Seconds.of(entry) }

// What a report's lines come to, when they're taken in order.
pub type Report { resets: Bool = false, pages: Map<Size, [u32; page_size]> = Map() }

pub fn Report.new() -> Report {
  claim every way: WayId, before: Seconds? { result.outcome(way, before) == before }

  Report {}
}

// A way's reported time after the report, given the one that it had before.
pub spec fn Report.outcome(self, way: WayId, before: Seconds?) -> Seconds? {
  if @pages.get(way / page_size) is some(page) and page[way % page_size] != untouched {
    return entry_time(page[way % page_size])
  }

  if @resets { none } else { before }
}

// With no seconds, the way takes its loaded time again.
pub fn Report.set(edit self, way: WayId, seconds: Seconds?) {
  claim every other: WayId, before: Seconds? {
    @outcome(other, before)
      == if other == way { seconds } else { (old self).outcome(other, before) }
  }

  edit page = @pages.get_or_insert_by(way / page_size, () => [untouched; page_size])
  page[way % page_size] = if seconds is some(time) { time } else { usual }
}

pub fn Report.reset(edit self) {
  claim every way: WayId, before: Seconds? { @outcome(way, before) is none }

  self = Report { resets: true }
}

// `edition` is that of the traffic that first had the page.
data Page { edition: Int, entries: [u32; page_size] }

// Each report makes a new edition.
pub type Traffic { edition: Int = 0, pages: List<Frozen<Page>?> = [] }

pub fn Traffic.new() -> Traffic {
  claim every way: WayId { result.reported(way) is none }

  Traffic {}
}

// Whether any report has had a line for a street, since the load or the last reset.
pub fn Traffic.has_times(self) -> Bool { not @pages.is_empty() }

pub inline fn Traffic.reported(self, way: WayId) -> Seconds? {
  entry_time((try @page(way / page_size)).entries[way % page_size])
}

inline fn Traffic.page(self, index: Size) -> read Page? {
  if index < @pages.size and @pages[index] is some(page) { page.value } else { none }
}

pub inline fn Traffic.seconds(self, map: StreetMap, way: WayId) -> u32 {
  @reported(way) else map.streets[way / 2].seconds
}

pub fn Traffic.after(self, report: Report) -> Traffic {
  claim every way: WayId { result.reported(way) == report.outcome(way, @reported(way)) }

  edition = @edition + 1
  var pages = if report.resets { List<Frozen<Page>?>() } else { copy @pages }
  for index, edits in report.pages {
    invariant every way: WayId {
      (Traffic { edition, pages }).reported(way)
        == if _rest.has(way / page_size) {
          if report.resets { none } else { @reported(way) }
        } else {
          report.outcome(way, @reported(way))
        }
    }

    pages.grow_to(index + 1, none)
    entries = if pages[index] is some(page) { page.entries } else { [usual; page_size] }
    pages[index] = Frozen.of(Page { edition, entries: edited(entries, edits) })
  }

  Traffic { edition, pages }
}

fn edited(take entries: [u32; page_size], edits: [u32; page_size]) -> [u32; page_size] {
  claim every i in 0..page_size {
    result[i] == if edits[i] == untouched { (old entries)[i] } else { edits[i] }
  }

  for at, entry in edits {
    if entry != untouched { entries[at] = entry }
  }

  entries
}

// A quick measure of how far apart two editions are.
pub fn Traffic.differing_page_count(self, other: Traffic) -> Size {
  var count: Size = 0
  for index in 0..max(@pages.size, other.pages.size) {
    if not @shares_page(other, index) { count += 1 }
  }

  count
}

fn Traffic.shares_page(self, other: Traffic, index: Size) -> Bool {
  @page(index)?.edition == other.page(index)?.edition
}

// The ways whose times differ, in order, or none if there are more than `limit`. One of the two has
// to have been made from the other, since their pages are compared by edition.
pub fn Traffic.changes(self, other: Traffic, map: StreetMap, limit: Size) -> List<WayId>? {
  var changed = List<WayId>()
  for index in 0..max(@pages.size, other.pages.size) {
    if @shares_page(other, index) { continue }
    for way in u32(index * page_size)..u32((index + 1) * page_size) {
      if @reported(way) == other.reported(way) { continue }
      if @seconds(map, way) != other.seconds(map, way) { changed.push(way) }
    }

    if changed.size > limit { return none }
  }

  changed
}
