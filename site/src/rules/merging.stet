// The search for company. It looks for a branch that could hang from a neighbor by a link that's
// shorter than the street that it has to itself. It only proposes: Routes decides.
import ./pieces { Piece, are_within, square }
import ./routes { Routes, Stretch, is_someone_cut_off }

pub const stretch_step = 5
const most_junctions_in_link = 4

// The routes for a town, or none if somebody has no way home.
pub fn plan(pieces: [Piece], residents: [Size], stretch: Stretch) -> Routes? {
  require residents.size > 0, are_within(pieces, residents.size)
  claim if result is some(routes) {
    routes.pieces == pieces and routes.residents == residents and routes.stretch == stretch
  }

  claim if result is none { is_someone_cut_off(pieces, residents) }
  claim identical(result, built_up(pieces, residents, stretch))

  // Small detours are tried first, so that a greedy merge doesn't use up everyone's patience.
  below = if stretch == 0 {
    Routes(pieces, residents, 0)
  } else {
    plan(pieces, residents, step_below(stretch))
  }

  merged(below, stretch)
}

fn step_below(stretch: Stretch) -> Stretch { max(stretch - 1, 0) / stretch_step * stretch_step }

// What `plan` returns, in a form that a proof can follow from one step to the next.
pub spec fn built_up(pieces: [Piece], residents: [Size], stretch: Stretch) -> Routes? {
  require residents.size > 0, are_within(pieces, residents.size)
  decreases stretch

  if stretch == 0 { return merged(Routes(pieces, residents, 0), 0) }
  merged(built_up(pieces, residents, step_below(stretch)), stretch)
}

// Allows the stretch, and merges until the search finds nothing more.
fn merged(take below: Routes?, stretch: Stretch) -> Routes? {
  claim (result is none) == (below is none)
  claim if result is some(after) and below is some(before) {
    after.pieces == before.pieces
      and after.residents == before.residents
      and after.stretch == max(stretch, before.stretch)
      and after.street_used() <= before.street_used()
      and (after.ways == before.ways or after.street_used() < before.street_used())
  }

  var routes = try below
  routes.allow(max(stretch, routes.stretch))
  exits = open_exits(routes.pieces, routes.residents.size)
  while merge_where_possible(edit routes, exits) {}
  routes
}

// Moving the slider up, from any of its stops, never makes the procession use more street.
pub proof fn more_stretch_never_uses_more_street(
  pieces: [Piece],
  residents: [Size],
  less: Stretch,
  more: Stretch,
) {
  require residents.size > 0, are_within(pieces, residents.size)
  require less <= more, less % stretch_step == 0
  decreases more
  claim if built_up(pieces, residents, more) is some(after) {
    built_up(pieces, residents, less) is some(before)
      and after.street_used() <= before.street_used()
  }

  if less < more {
    more_stretch_never_uses_more_street(pieces, residents, less, step_below(more))
  }
}

// The open pieces at each corner.
fn open_exits(pieces: [Piece], corner_count: Size) -> List<List<Size>> {
  var exits = List.filled(corner_count, List<Size>())
  for index, piece in pieces {
    if piece.is_open {
      exits[piece.a].push(index)
      exits[piece.b].push(index)
    }
  }

  exits
}

// Visits each corner once, and returns whether anything was merged.
fn merge_where_possible(edit routes: Routes, exits: [List<Size>]) -> Bool {
  claim routes.pieces == old routes.pieces, routes.residents == old routes.residents
  claim routes.stretch == old routes.stretch, routes.street_used() <= old routes.street_used()
  claim routes.ways == old routes.ways or routes.street_used() < old routes.street_used()

  var tree = Tree.of(routes), has_merged = false
  for corner in 0..exits.size {
    if routes.arriving[corner] == 0 { continue }
    merges = links_from(corner, routes, exits).filter_map(link => tree.best_merge(link))
    best = merges.max_by(merge => merge.saving) else continue
    if routes.try_merge(best.pieces(routes, exits)) {
      tree = Tree.of(routes)
      has_merged = true
    }
  }

  has_merged
}

// A way between two corners of the procession, by pieces that nobody walks yet. `junctions` counts
// the corners on it where there's a choice of ways.
data Link { start: Size, end: Size, pieces: List<Size> = [], meters: Int = 0, junctions: Int = 0 }

fn links_from(start: Size, routes: Routes, exits: [List<Size>]) -> List<Link> {
  var links = List<Link>(), unfinished: List<Link> = [Link { start, end: start }]
  while unfinished.pop() is some(link) {
    for index in exits[link.end] {
      if link.pieces.has(index) or is_walked(index, routes) { continue }
      piece = routes.pieces[index]
      end = piece.other_end(link.end)
      longer = Link {
        start,
        end,
        pieces: link.pieces + [index],
        meters: link.meters + piece.meters,
        junctions: link.junctions + (if exits[end].size > 2 { 1 } else { 0 }),
      }

      if routes.arriving[end] > 0 {
        links.push(longer)
      } else if longer.junctions <= most_junctions_in_link {
        unfinished.push(longer)
      }
    }
  }

  links
}

fn is_walked(index: Size, routes: Routes) -> Bool {
  piece = routes.pieces[index]
  routes.piece_into(piece.a) == index or routes.piece_into(piece.b) == index
}

// The procession takes the link, and gives up the piece that leads into the corner `cut`.
data Merge { link: Link, cut: Size, saving: Int }

// They're listed outward from the square, so that their ways are found in a single pass.
fn Merge.pieces(self, routes: Routes, exits: [List<Size>]) -> List<Size> {
  var is_unlisted = List.filled(routes.pieces.size, false)
  for index in @link.pieces { is_unlisted[index] = true }
  for corner in 0..routes.ways.size {
    if corner != @cut and routes.piece_into(corner) is some(index) { is_unlisted[index] = true }
  }

  var pieces = List<Size>(), reached: List<Size> = [square]
  while reached.pop() is some(corner) {
    for index in exits[corner] {
      if replace(edit is_unlisted[index], false) {
        pieces.push(index)
        reached.push(routes.pieces[index].other_end(corner))
      }
    }
  }

  pieces
}

// What the search needs to know about a corner. `patience` is how many more meters the people who
// live there would walk, and `branch_patience` is the least of anyone who passes through.
data Fork {
  parent: Size,
  children: List<Size> = [],
  meters: Int,
  singers: Int,
  patience: Int,
  branch_patience: Int = Int.max_value(),
}

type Tree { forks: List<Fork> }

fn Tree.of(routes: Routes) -> Tree {
  var forks = List.filled_by(routes.ways.size, corner => {
    meters = routes.ways[corner]?.meters else 0
    longest = (routes.shortest[corner]?.meters else 0) * (100 + routes.stretch) / 100
    Fork {
      parent: routes.ways[corner]?.last?.from else square,
      meters,
      singers: routes.arriving[corner],
      patience: if routes.residents[corner] > 0 { longest - meters } else { Int.max_value() },
    }
  })

  for corner in 1..forks.size {
    if forks[corner].singers > 0 { forks[forks[corner].parent].children.push(corner) }
    patience = forks[corner].patience
    var at = corner
    while forks[at].branch_patience > patience {
      forks[at].branch_patience = patience
      at = forks[at].parent
    }
  }

  Tree { forks }
}

// The link closes a loop, and cutting any piece between its start and the top of that loop makes a
// tree again. Those who live between the start and the cut are then reached from the other side.
fn Tree.best_merge(self, link: Link) -> Merge? {
  top = @last_shared_corner(link.start, link.end)
  (start_was, start_is) = (@forks[link.start].meters, @forks[link.end].meters + link.meters)
  var best: Merge? = none, cut = link.start, below: Size? = none
  while cut != top {
    was = @forks[cut].meters
    if start_is + (start_was - was) - was > @patience_beside(cut, below) { break }
    saving = @meters_of_its_own(cut, top) - link.meters
    if saving > (best?.saving else 0) { best = Merge { link, cut, saving } }
    (cut, below) = (@forks[cut].parent, cut)
  }

  best
}

fn Tree.last_shared_corner(self, one: Size, other: Size) -> Size {
  var a = one, b = other
  while a != b {
    if @forks[a].meters > @forks[b].meters { a = @forks[a].parent } else { b = @forks[b].parent }
  }

  a
}

// The least patience at a corner and in the branches that leave it, apart from one.
fn Tree.patience_beside(self, corner: Size, left_out: Size?) -> Int {
  var least = @forks[corner].patience
  for child in @forks[corner].children {
    if child != left_out { least = min(least, @forks[child].branch_patience) }
  }

  least
}

// How far a corner's singers have come with no other company, counting no higher than `top`.
fn Tree.meters_of_its_own(self, corner: Size, top: Size) -> Int {
  var from = @forks[corner].parent
  while from != top and @forks[from].singers == @forks[corner].singers {
    from = @forks[from].parent
  }

  @forks[corner].meters - @forks[from].meters
}
