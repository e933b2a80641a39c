// A button beside each bridge and alley, which follows it as the camera moves.
import icons { Icon }
import page
import shading { vec2 }
import ./presses { TownButton }
import ./state/tonight
import ./state/viewpoint
import ./town/town { Gate, GateKind }

table verb(kind: GateKind, is_open: Bool) -> Str {
  :bridge | true  => "Block"
  :bridge | false => "Reopen"
  :alley  | true  => "Shut"
  :alley  | false => "Open"
}

table icon(kind: GateKind, is_open: Bool) -> icons.Drawing {
  :bridge | true  => icons.traffic_cone
  :bridge | false => icons.ban
  :alley  | true  => icons.lock_open
  :alley  | false => icons.lock
}

pub view GateButtons() {
  <div class="gates" role="group" aria-label="Bridges and alleys">
    for gate in tonight.evening.town.gates key gate.street { <GateButton gate={gate}/> }
  </div>
}

view GateButton(gate: Gate) {
  live is_open = tonight.evening.is_open(gate)
  live label = "{verb(gate.kind, @is_open)} {gate.name}"
  live traffic = tonight.evening.singers_through(gate)
  live place = tonight.evening.town.middle_of(tonight.evening.town.streets[gate.street])
  live pixel = viewpoint.camera.pixel_of(
    @place + (if gate.kind == :bridge { vec2(9, 0) } else { vec2(0, -4) })
  )
  live tip = if @is_open { "{@label} ({@traffic.with_commas()} go this way)" } else { @label }
  var has_tip = true

  // A tip that's showing keeps the words that it came up with, so it has to go and come back.
  task renew_tip {
    restart on @tip

    while page.exists("[role=tooltip]") and page.exists(".gate[aria-describedby]") {
      @has_tip = false
      _ = await Window.next_frame()
    }

    @has_tip = true
  }

  <TownButton
    class="gate plain {gate.kind.name}"
    class.open={@is_open}
    style.left="{F64(@pixel.x).round_to(1)}px"
    style.top="{F64(@pixel.y).round_to(1)}px"
    aria-label={@label}
    data-tip={if @has_tip { @tip } else { none }}
    on.press={tonight.toggle_gate(gate)}
  >
    <Icon name={icon(gate.kind, @is_open)}/>
  </TownButton>
}
