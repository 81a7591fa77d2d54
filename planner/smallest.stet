// Finds the valid plan of fewest bytes for a menu with a hold or cuts, or the reason that there's
// none. Like reach.stet, it works out exactly which states a valid start can be in.
//
// It doesn't track how long a quality has lasted. A state either keeps its quality for one more
// piece, or crosses a whole leg, after which it's free to change.

import ../rate_allocator { PlanError }
import ./bridges
import ./front { State }
import ./legs { Leg, pick_of, step_at }
import ./menu { Menu }
import ./picks as model { is_deserved, is_valid }

// A state in which a piece can start, and a quality that the piece may then take. A column has a
// piece's entries, less those that another of the same quality beats.
data Entry { quality: i32, state: State }

// `legs` has to be made of the smallest settings.
pub fn smallest_plan(menu: Menu, legs: [List<Leg>]) -> List<Size> fails PlanError {
  claim if succeeds { is_valid(menu, result) }
  claim if fails reason { is_deserved(menu, reason) }
  claim never panics
  claim terminates

  if menu.piece_count() == 0 { return [] }

  // As in reach.stet, a few states are nearly always enough to find a plan.
  var width = 4
  loop {
    decreases (1 << 50) - width

    (columns, is_complete) = explore(menu, legs, width)
    (last, needed) = cheapest_end(menu, columns[columns.size - 1])
    if needed <= menu.budget { return walk(menu, legs, columns, last) }
    if is_complete { fail :budget_too_small(needed) }
    width *= 4
  }
}

// Keeps up to `width` entries for each piece and quality, and says whether that was all of them.
fn explore(menu: Menu, legs: [List<Leg>], width: Size) -> (List<List<Entry>>, Bool)
    fails PlanError {
  start = State { level: menu.initial, spent: 0 }
  var columns: List<List<Entry>> = [
    menu.qualities(0).map(quality => Entry { quality, state: start }),
  ]
  var is_complete = true
  for piece in 1..=menu.piece_count() {
    stayed = columns[piece - 1].filter_map(entry => entry.stepped(menu, piece - 1))
    if stayed.is_empty() {
      fail bridges.refusal_of(menu) else :starvation_unavoidable(piece - 1)
    }

    if piece == menu.piece_count() { break }

    anchored = columns[max(menu.seam(piece).anchor, 0)][..]
    held = if legs[piece].is_empty() {
      []
    } else {
      anchored.filter_map(entry => entry.crossed(legs[piece]))
    }

    (column, kept_all) = column_of(menu, piece, stayed, held, width)
    columns.push(column)
    if not kept_all { is_complete = false }
  }

  (columns, is_complete)
}

// What the entry comes to once its piece has played.
fn Entry.stepped(self, menu: Menu, piece: Size) -> Entry? {
  step = try step_at(menu, piece, @quality)
  Entry { quality: @quality, state: try step.span.after(@state) }
}

// What it comes to at the end of the leg that starts with its piece.
fn Entry.crossed(self, legs: [Leg]) -> Entry? {
  leg = try legs.first_where(leg => leg.quality == @quality)
  Entry { quality: @quality, state: try leg.span.after(@state) }
}

// The entries that `stayed` have to keep their quality, and those that were `held` may change it.
fn column_of(
  menu: Menu,
  piece: Size,
  stayed: [Entry],
  held: [Entry],
  width: Size,
) -> (List<Entry>, Bool) {
  seam = menu.seam(piece)
  var column = List<Entry>(), sources = List<State>(), best = List<State>(), kept_all = true
  for quality in menu.qualities(piece) {
    sources.clear()
    for entry in stayed {
      if entry.quality == quality { sources.push(entry.state) }
    }

    for entry in held {
      if seam.spans(entry.quality, quality) { sources.push(entry.state) }
    }

    if not front.gather(sources, 0, menu.capacity, width, edit best) { kept_all = false }
    for state in best { column.push(Entry { quality, state }) }
  }

  (column, kept_all)
}

// The last piece's entry that leads to the least total, and that total.
fn cheapest_end(menu: Menu, column: [Entry]) -> (Entry, Size) {
  var best: (Entry, Size)? = none
  for entry in column {
    end = entry.stepped(menu, menu.piece_count() - 1) else continue
    if best is some((_, least)) and least <= end.state.spent { continue }
    best = (entry, end.state.spent)
  }

  best else panic("explore leaves a way through the last piece")
}

// A piece, and one of its entries.
data Origin { piece: Size, entry: Entry }

// Traces an entry of the last piece back to the start.
fn walk(menu: Menu, legs: [List<Leg>], columns: [List<Entry>], last: Entry) -> List<Size> {
  var picks = List<Size>.filled(columns.size, 0)
  var origin = Origin { piece: columns.size - 1, entry: last }
  for piece in reverse 0..picks.size {
    if piece < origin.piece { origin = origin.source(menu, legs, columns) }
    picks[piece] = pick_of(menu, piece, origin.entry.quality)
      else panic("a leg only has pieces that offer its quality")
  }

  picks
}

// The entry that this one came from.
fn Origin.source(self, menu: Menu, legs: [List<Leg>], columns: [List<Entry>]) -> Origin {
  for entry in columns[@piece - 1] {
    if entry.stepped(menu, @piece - 1) == @entry { return Origin { piece: @piece - 1, entry } }
  }

  seam = menu.seam(@piece)
  for entry in columns[seam.anchor] {
    if seam.spans(entry.quality, @entry.quality)
        and entry.crossed(legs[@piece])?.state == @entry.state {
      return Origin { piece: seam.anchor, entry }
    }
  }

  panic("every entry comes from an earlier one")
}
