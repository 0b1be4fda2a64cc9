// Puts homes in the order that a person on foot would visit them: a street at a time, up the odd
// side and back down the even side.
import ./inventory { Address, Home, HomeId, postal_key }

type Side = odd | even | unnumbered

// Where a home comes on the walk. Stops compare field by field.
pub type Stop {
  street_rank: Int,
  street: List<u8>,
  city: Text,
  side: Int,
  distance: Int,
  number: List<u8>,
  unit: List<u8>,
}

pub Stop is Ordered

// A key that sorts "Apt 2" before "Apt 10", by putting each run of digits after its length.
fn natural_key(text: Str) -> List<u8> {
  var key = List<u8>()
  for run in postal_key(text).bytes.chunks_by(byte => byte.is_digit()) {
    if run[0].is_digit() { key.extend(run.size.zero_pad(20)) }
    key.extend(run)
  }

  key
}

// The 12 of "12", "12B" or "12-14".
pub fn house_number(address: Address) -> Int? {
  digits = address.number.bytes
  digits[..digits.find_where(byte => not byte.is_digit()) else digits.size].parse_digits(10)
}

fn stop_at(address: Address, street_ranks: Map<Text, Int>, unlisted_rank: Int) -> Stop {
  (side, distance) = match house_number(address) {
    some(number) if number % 2 == 1 => (Side.odd, number)
    some(number) => (Side.even, -number)
    none => (Side.unnumbered, 0)
  }

  Stop {
    street_rank: street_ranks.get(postal_key(address.street)) else unlisted_rank,
    street: natural_key(address.street),
    city: postal_key(address.city),
    side: Int(side),
    distance,
    number: natural_key(address.number),
    unit: natural_key(address.unit),
  }
}

pub type Walk { positions: List<Int> }

// The streets in `street_order` come first, and the others follow by name.
pub fn Walk.new(homes: [Home], street_order: [Text]) -> Walk {
  var street_ranks = Map<Text, Int>()
  for rank, street in reverse street_order { street_ranks[postal_key(street)] = rank }

  var stops = List<(Stop, Int)>()
  for at, home in homes {
    stops.push((stop_at(home.address, street_ranks, street_order.size), at))
  }

  stops.sort()

  var positions = List.filled(homes.size, 0)
  for position, (_, at) in stops { positions[at] = position }
  Walk { positions }
}

pub fn Walk.position(self, home: HomeId) -> Int { @positions[Int(home)] }
