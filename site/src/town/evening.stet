// A town, tonight's singers and their routes home, with all that the viewer can change about them.
// The viewer closes a street, and the routes go by pieces of street, as network.stet explains.
import random { Rng }
import shading { Vec2 }
import ../rules/journey { Journey }
import ../rules/merging { built_up, more_stretch_never_uses_more_street, plan, stretch_step }
import ../rules/pieces { Piece, square }
import ../rules/reach { are_no_less_open, count_cut_off, is_reachable, opening_cuts_nothing_off }
import ../rules/report { Report }
import ../rules/routes { Routes, Stretch, is_someone_cut_off }
import ./crowd { are_housed, choose_households, residents_by_corner, singer_count }
import ./houses { House, build_houses }
import ./network { Network, piece_of }
import ./plots { Plots }
import ./sites { Site }
import ./town { Gate, Town }

// Why a street can't be closed.
pub type Refusal = no_room | cuts_off(houses: Size)

// `households` says how many singers live in each house. Which gates are open, and which drifts
// lie, is kept in the routes' pieces.
pub type Evening {
  pub readonly town: Town,
  pub readonly houses: List<House>,
  pub readonly plots: Plots,
  pub readonly network: Network,
  pub readonly households: List<Size>,
  pub readonly routes: Routes,
  rng: Rng,
}
  // The whole crowd leaves the square, and the whole crowd has a home to go to.
  claim @routes.arriving[square] == singer_count
  claim @routes.residents.sum() == singer_count, @households.sum() == singer_count
  // The routes are for the people in these houses, and along the pieces of this town's streets.
  claim @routes.residents.size == @network.corners.size, @households.size == @houses.size
  claim are_housed(@routes.residents, @households, @network.doorsteps)
  claim differ_only_at_closings(@routes.pieces, @network, @town.gates)
  // No drift lies on a bridge or in an alley.
  claim every gate in @town.gates { not @network.is_drift_piece(piece_of(gate)) }
  // Every house can be reached from the square, whether or not anybody from it is out.
  claim every doorstep in @network.doorsteps { is_reachable(doorstep, @routes.pieces) }
  claim every doorstep in @network.doorsteps { is_reachable(doorstep, @network.pieces) }
  // The routes are what they would have been had the town been this way from the start.
  claim identical(some(@routes), built_up(@routes.pieces, @routes.residents, @routes.stretch))

// Whether these are the network's pieces, apart from the gates and the drifts.
spec fn differ_only_at_closings(pieces: [Piece], network: Network, gates: [Gate]) -> Bool {
  pieces.size == network.pieces.size and every index, piece in pieces {
    piece == Piece { ..network.pieces[index], is_open: piece.is_open }
      and (piece == network.pieces[index]
        or gates.any(gate => piece_of(gate) == index)
        or network.is_drift_piece(index))
  }
}

pub fn Evening.new(seed: Int, stretch: Stretch) -> Evening {
  claim result.routes.stretch == stretch, result.routes.pieces == result.network.pieces

  var rng = random.new(seed)
  loop {
    town = Town(edit rng)
    var plots = Plots(town)
    houses = build_houses(town, edit plots, edit rng)
    network = Network.of(town, houses)
    households = choose_households(town, houses, edit rng)
    residents = residents_by_corner(households, network.doorsteps, network.corners.size)

    // Should a town ever come out with a house cut off, the next one will do.
    if count_cut_off(network.doorsteps, network.corners.size, network.pieces) > 0 { continue }
    routes = plan(network.pieces, residents, stretch) else never
    return Evening { town, houses, plots, network, households, routes, rng }
  }
}

// How far a household walks, from the middle of the square to its door.
pub fn Evening.journey_to(self, index: Size) -> Journey {
  require index < @houses.size and @households[index] > 0
  claim result == Journey.of(@routes, @network.doorsteps[index], @houses[index].path_meters)
  claim result.is_within(@routes.stretch)

  Journey.of(@routes, @network.doorsteps[index], @houses[index].path_meters)
}

// The most that anyone walks beyond their shortest way, as a percentage that's rounded up.
pub fn Evening.longest_detour(self) -> Int {
  claim 0 <= result <= @routes.stretch

  // Nobody's detour is longer, and somebody's is that long.
  claim every index, singers in @households {
    singers == 0 or @journey_to(index).detour() <= result
  }

  claim result == 0
    or any index, singers in @households { singers > 0 and @journey_to(index).detour() == result }

  var longest = 0
  for index, singers in @households {
    if singers > 0 { longest = max(longest, @journey_to(index).detour()) }
  }

  longest
}

pub fn Evening.is_open(self, gate: Gate) -> Bool { @routes.pieces[piece_of(gate)].is_open }

pub fn Evening.singers_through(self, gate: Gate) -> Int {
  piece = @routes.pieces[piece_of(gate)]
  [piece.a, piece.b].sum(corner => if @routes.piece_into(corner) == piece_of(gate) {
    @routes.arriving[corner]
  } else {
    0
  })
}

// How many houses would have no way from the square, if the pieces were these.
spec fn Evening.houses_cut_off(self, pieces: [Piece]) -> Int {
  @network.doorsteps.count(doorstep => not is_reachable(doorstep, pieces))
}

// The pieces as they would be with one of them opened, or closed if it's open.
spec fn Evening.toggled(self, index: Size) -> [Piece] {
  piece = @routes.pieces[index]
  @routes.pieces.with_item_at(index, Piece { ..piece, is_open: not piece.is_open })
}

// Whether only the pieces have changed since `before`, and the report says just what came of it.
spec fn Evening.is_rerouted(self, before: Evening, pieces: [Piece], report: Report) -> Bool {
  @routes.pieces == pieces
    and @routes.stretch == before.routes.stretch
    and @routes.residents == before.routes.residents
    and identical(self, Evening { ..before, routes: @routes })
    and report.is_exact(before.routes, @routes)
}

// Opens a closed gate, or closes an open one.
pub fn Evening.toggle_gate(edit self, gate: Gate) -> ignorable Report {
  require @town.gates.any(known => piece_of(known) == piece_of(gate))
  spec toggled = old @toggled(piece_of(gate))
  spec cut_off = old @houses_cut_off(toggled)
  claim fails == (cut_off > 0)
  claim if fails :cuts_off(houses) { houses == cut_off } else { succeeds }
  claim if fails { identical(self, old self) } else { @is_rerouted(old self, toggled, result) }

  @toggle_piece(piece_of(gate))
}

// The gates that aren't as a new town has them: the blocked bridges and the open alleys.
pub fn Evening.moved_gates(self) -> List<Gate> {
  @town.gates.filter(gate => @is_open(gate) != @network.pieces[piece_of(gate)].is_open)
}

// The pieces as they would be with every gate as a new town has it.
spec fn Evening.with_gates_back(self) -> [Piece] {
  range_list(0, @routes.pieces.size).map(index => {
    is_gate = @town.gates.any(gate => piece_of(gate) == index)
    if is_gate { @network.pieces[index] } else { @routes.pieces[index] }
  })
}

// Moves them all back at once, or none if the drifts would then cut off a house.
pub fn Evening.put_gates_back(edit self) -> ignorable Report {
  spec put_back = old @with_gates_back()
  spec cut_off = old @houses_cut_off(put_back)
  claim fails == (cut_off > 0)
  claim if fails :cuts_off(houses) { houses == cut_off } else { succeeds }
  claim if fails { identical(self, old self) } else { @is_rerouted(old self, put_back, result) }

  // Only a drift can stand in the way.
  claim if fails {
    any index, piece in @routes.pieces { @network.is_drift_piece(index) and not piece.is_open }
  }

  // Nothing is left to put back, and no drift is laid or cleared.
  claim if succeeds { @moved_gates().is_empty() }
  claim every index, piece in old @routes.pieces {
    if @network.is_drift_piece(index) { @routes.pieces[index] == piece }
  }

  var pieces = copy @routes.pieces
  for done, gate in @town.gates {
    invariant every index, piece in pieces {
      is_done = @town.gates[..done].any(earlier => piece_of(earlier) == index)
      piece == (if is_done { @network.pieces[index] } else { @routes.pieces[index] })
    }

    pieces[piece_of(gate)] = @network.pieces[piece_of(gate)]
  }

  prove pieces == put_back
  prove every doorstep in @network.doorsteps {
    if are_no_less_open(pieces, @network.pieces) { is_reachable(doorstep, pieces) }
  } by {
    opening_cuts_nothing_off(@network.pieces, pieces, doorstep)
  }

  @reroute_or_refuse(pieces)
}

pub fn Evening.has_drift(self, street: Size) -> Bool {
  @network.drifts[street] is some(drift) and not @routes.pieces[drift.piece].is_open
}

// The streets that have a drift in them.
pub fn Evening.drifted_streets(self) -> List<Size> {
  List.filled_by(@network.drifts.size, street => Size(street)).filter(street => @has_drift(street))
}

pub fn Evening.drift_sites(self) -> List<Site> {
  @drifted_streets().filter_map(street => @network.drifts[street]?.site)
}

// Where a street is closed, or would be.
pub fn Evening.place_of(self, street: Size) -> Vec2 {
  drift = @network.drifts[street] else return @town.middle_of(@town.streets[street])
  drift.site.middle()
}

// Lays a drift in a street, or clears the one that's there.
pub fn Evening.toggle_drift(edit self, street: Size) -> ignorable Report {
  require street < @network.drifts.size
  claim if fails { identical(self, old self) } else { @has_drift(street) != old @has_drift(street) }
  claim if @network.drifts[street] is none { fails :no_room }
  claim if @network.drifts[street] is some(drift) {
    toggled = old @toggled(drift.piece)
    cut_off = old @houses_cut_off(toggled)
    fails == (cut_off > 0)
      and (if fails :cuts_off(houses) { houses == cut_off } else { succeeds })
      and (if succeeds { @is_rerouted(old self, toggled, result) })
  }

  drift = @network.drifts[street] else fail Refusal.no_room
  @toggle_piece(drift.piece)
}

fn Evening.toggle_piece(edit self, piece: Size) -> Report {
  proved require @town.gates.any(gate => piece_of(gate) == piece) or @network.is_drift_piece(piece)

  var pieces = copy @routes.pieces
  pieces[piece].is_open = not pieces[piece].is_open
  @reroute_or_refuse(pieces)
}

fn Evening.reroute_or_refuse(edit self, pieces: [Piece]) -> Report {
  proved require differ_only_at_closings(pieces, @network, @town.gates)

  houses = count_cut_off(@network.doorsteps, @network.corners.size, pieces)
  if houses > 0 { fail Refusal.cuts_off(houses) }
  @reroute(pieces)
}

pub fn Evening.clear_drifts(edit self) -> ignorable Report {
  claim @is_rerouted(old self, @routes.pieces, result)
  claim every index, piece in old @routes.pieces {
    @routes.pieces[index].is_open == (piece.is_open or @network.is_drift_piece(index))
  }

  var pieces = copy @routes.pieces
  for drift in @network.drifts {
    if drift?.piece is some(piece) { pieces[piece].is_open = true }
  }

  prove every doorstep in @network.doorsteps { is_reachable(doorstep, pieces) } by {
    opening_cuts_nothing_off(@routes.pieces, pieces, doorstep)
  }

  @reroute(pieces)
}

fn Evening.reroute(edit self, pieces: [Piece]) -> Report {
  proved require differ_only_at_closings(pieces, @network, @town.gates)
  proved require every doorstep in @network.doorsteps { is_reachable(doorstep, pieces) }
  claim @is_rerouted(old self, pieces, result)

  routes = plan(pieces, @routes.residents, @routes.stretch) else never
  report = Report.between(@routes, routes)
  @routes = routes
  report
}

pub fn Evening.set_stretch(edit self, stretch: Stretch) {
  claim @routes.stretch == stretch, @routes.pieces == old @routes.pieces
  claim @routes.residents == old @routes.residents
  claim identical(self, Evening { ..old self, routes: @routes })
  claim if old @routes.stretch <= stretch and old @routes.stretch % stretch_step == 0 {
    @routes.street_used() <= old @routes.street_used()
  }

  if @routes.stretch <= stretch and @routes.stretch % stretch_step == 0 {
    proof more_stretch_never_uses_more_street(
      @routes.pieces, @routes.residents, @routes.stretch, stretch,
    )
  }

  @routes = plan(@routes.pieces, @routes.residents, stretch) else never
}

// Whatever is closed, and whichever households come out, each has a way home.
pub proof fn any_households_can_come_out(evening: Evening, households: [Size], residents: [Size]) {
  require residents.size == evening.network.corners.size
  require are_housed(residents, households, evening.network.doorsteps)
  claim not is_someone_cut_off(evening.routes.pieces, residents)
}

// Other households come out to sing.
pub fn Evening.invite_new_singers(edit self) {
  claim @routes.stretch == old @routes.stretch, @routes.pieces == old @routes.pieces
  claim identical(self, Evening { ..old self, households: @households, routes: @routes, rng: @rng })

  households = choose_households(@town, @houses, edit @rng)
  residents = residents_by_corner(households, @network.doorsteps, @network.corners.size)
  @routes = plan(@routes.pieces, residents, @routes.stretch) else never
  @households = households
}
