// One singer, picked out of the crowd for the viewer to walk with.
import shading { Vec2 }
import ../rules/journey { Journey }
import ../town/evening { Evening }
import ./procession { Procession, Singer }

const first_names: List<Text> = [
  "Agnes", "Bram", "Clara", "Dov", "Edith", "Femi", "Greta", "Hugo", "Ines", "Jonas", "Kaisa",
  "Lev", "Mabel", "Nils", "Odile", "Piet", "Rosa", "Sami", "Tilde", "Ulrich", "Vera", "Wim", "Yara",
]

const surnames: List<Text> = [
  "Alder", "Baker", "Chandler", "Dunn", "Finch", "Glover", "Hale", "Ivers", "Lark", "Marsh",
  "Noakes", "Orr", "Pike", "Reed", "Sparrow", "Thatcher", "Underhill", "Vane", "Winter",
]

// `route` and `shortest_route` are the journey's two ways as lines, from the door back to the
// square.
pub data Companion {
  name: Text,
  singer: Singer,
  housemates: Int,
  journey: Journey,
  route: List<Vec2>,
  shortest_route: List<Vec2>,
}

pub fn Companion.of(index: Size, evening: Evening, procession: Procession) -> Companion {
  claim result.journey == evening.journey_to(procession.singers[index].house)

  singer = procession.singers[index]
  Companion {
    name: "{first_names[index % first_names.size]} {surnames[Int(singer.house) % surnames.size]}",
    singer,
    housemates: evening.households[singer.house] - 1,
    journey: evening.journey_to(singer.house),
    route: trace_route(singer, procession),
    shortest_route: trace_shortest(singer.house, evening),
  }
}

fn trace_route(singer: Singer, procession: Procession) -> List<Vec2> {
  var points = List<Vec2>(), leg = procession.legs[singer.last_leg], until: F32 = 1
  loop {
    for k in reverse 1..=8 {
      points.push(leg.point(until * F32(k) / 8, leg.lane_of(singer.rank)))
    }

    if leg.start == 0 { return points }
    parent = procession.legs[leg.parent]
    (leg, until) = (parent, parent.share_at(leg.start))
  }
}

// Other people's doorsteps are left out, since the line doesn't bend there.
fn trace_shortest(house: Size, evening: Evening) -> List<Vec2> {
  var corner = evening.network.doorsteps[house]
  var points: List<Vec2> = [evening.houses[house].door(), evening.network.corners[corner]]
  while evening.routes.shortest[corner]?.last is some(step) {
    corner = step.from
    if evening.town.corners.get(corner) is some(at) { points.push(at) }
  }

  points
}
