// Who is out singing. The households differ from night to night, but always add up to the same
// crowd.
import random { Rng }
import shading { smoothstep }
import ./houses { House }
import ./land { between }
import ./town { Town }

pub const singer_count = 20_000

// The routes have little to gain by merging if they must visit every corner anyway.
const share_of_corners_out = 0.48

// How many singers live in each house.
pub fn choose_households(town: Town, houses: [House], edit rng: Rng) -> List<Size> {
  require houses.size > 0
  claim result.size == houses.size, result.sum() == singer_count

  is_out = choose_corners(town, edit rng)
  var weights = List<Size>()
  for house in houses {
    closeness = smoothstep(1.02, 0.6, town.land.remoteness(house.at))
    room = 40 + F32(house.storeys) * closeness * between(edit rng, 200, 600)
    weights.push(if is_out[house.nearer_corner] { room.to_int_clamped(1, 10_000) } else { 0 })
  }

  if weights.sum() == 0 { weights[0] = 1 }
  share_out(weights)
}

// People always come out from both ends of a gate, so that it has someone to matter to.
fn choose_corners(town: Town, edit rng: Rng) -> List<Bool> {
  var is_out = town.corners.map(_ => rng.chance(share_of_corners_out))
  for gate in town.gates {
    is_out[town.streets[gate.street].a] = true
    is_out[town.streets[gate.street].b] = true
  }

  is_out
}

// What's left over from rounding one share is carried to the next, so nobody is lost to rounding.
fn share_out(weights: [Size]) -> List<Size> {
  require weights.sum() > 0
  claim result.size == weights.size, result.sum() == singer_count

  whole = weights.sum()
  var shares = List<Size>(), carry = 0
  for done, weight in weights {
    invariant shares.size == done, 0 <= carry < whole
    invariant shares.sum() * whole + carry == singer_count * weights[..done].sum()

    due = singer_count * weight + carry
    shares.push(due / whole)
    carry = due % whole
  }

  shares
}

// Whether each corner's residents are the singers of the houses whose doorstep it is.
pub spec fn are_housed(residents: [Size], households: [Size], doorsteps: [Size]) -> Bool {
  households.size == doorsteps.size
    and (every doorstep in doorsteps { doorstep < residents.size })
    and every corner, singers in residents {
      singers == range_list(0, doorsteps.size)
        .sum(index => if doorsteps[index] == corner { households[index] } else { 0 })
    }
}

// How many singers live at each corner.
pub fn residents_by_corner(
  households: [Size],
  doorsteps: [Size],
  corner_count: Size,
) -> List<Size> {
  require households.size == doorsteps.size
  claim result.size == corner_count, result.sum() == households.sum()
  claim are_housed(result, households, doorsteps)

  var residents: List<Size> = List.filled(corner_count, 0)
  for index, singers in households { residents[doorsteps[index]] += singers }

  residents
}
