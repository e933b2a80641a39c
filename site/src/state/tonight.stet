// Tonight's town, singers and routes, and each way that they change. Like all that's in this
// folder, they outlast the scene, which is made again if the GPU is lost.
import ../notices/board
import ../notices/wording
import ../procession/procession { Procession }
import ../rules/report { Report }
import ../rules/routes { Stretch }
import ../town/evening { Evening }
import ../town/town { Gate }
import ./chosen
import ./timeline

pub const first_seed = 2
pub const first_stretch = 25

// The town is laid out from this. Each town after the first has one that's drawn at random.
pub var seed = first_seed

// These count the nights and the changes of route, so the scene knows when to catch up.
pub var nights = 0
pub var changes = 0

pub var evening = Evening(first_seed, first_stretch)

pub live procession = Procession.of(@evening)
pub live drift_count = @evening.drifted_streets().size
pub live moved_gate_count = @evening.moved_gates().size

// ## Changing the routes

pub fn set_stretch(stretch: Stretch) {
  if stretch == @evening.routes.stretch { return }
  @evening.set_stretch(stretch)
  note_change()
}

pub fn toggle_gate(gate: Gate) {
  outcome = @evening.toggle_gate(gate) catch reason {
    board.refuse(wording.describe_refused_gate(reason, gate), [gate.street])
    return
  }

  announce(outcome, [gate.street])
}

pub fn put_gates_back() {
  streets = @evening.moved_gates().map(gate => gate.street)
  outcome = @evening.put_gates_back() catch reason {
    board.refuse(wording.describe_refused_put_back(reason), streets)
    return
  }

  announce(outcome, streets)
}

pub fn toggle_drift(street: Size) {
  if @evening.town.gate_on(street) is some(gate) {
    board.refuse(wording.describe_drift_on_gate(gate), [street])
    return
  }

  outcome = @evening.toggle_drift(street) catch reason {
    board.refuse(wording.describe_refused_drift(reason), [street])
    return
  }

  announce(outcome, [street])
}

pub fn clear_drifts() {
  streets = @evening.drifted_streets()
  announce(@evening.clear_drifts(), streets)
}

fn announce(outcome: Report, streets: [Size]) {
  note_change()
  board.announce(outcome, streets)
}

fn note_change() {
  @changes += 1
  board.clear()
  timeline.linger()
}

// ## Moving on

pub fn begin_next_night() {
  @evening.invite_new_singers()
  @nights += 1
  timeline.begin_night()
  board.clear()
  chosen.let_go()
}

pub fn visit_another_town() {
  @seed = Random.below(1_000_000_000)
  @evening = Evening(@seed, @evening.routes.stretch)
  timeline.begin_town()
  board.clear()
  chosen.let_go()
}
