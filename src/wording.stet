// What each line of an answer has to be, byte for byte. Only claims use this.
import ./protocol { CallId }
import ./search { Route }
import ./state { Version }
import ./streets { Junction, Leg }

pub spec fn trip_text(id: CallId, version: Version, from: Junction, found: Route?) -> [u8] {
  route = found else return "{id} no_route {version}\n".bytes
  "{id} route {version} {route.seconds} {from}".bytes
    + route.legs.flat_map(leg => leg_text(leg))
    + ['\n']
}

pub spec fn leg_text(leg: Leg) -> [u8] { [u8(' ')] + decimal(leg.street) + ['>'] + decimal(leg.to) }

pub spec fn row_text(id: CallId, version: Version, index: Size, times: [Int?]) -> [u8] {
  "{id} row {version}".bytes
    + [' ']
    + decimal(index)
    + times.flat_map(time => entry_text(time))
    + ['\n']
}

pub spec fn entry_text(time: Int?) -> [u8] {
  [u8(' ')] + if time is some(seconds) { signed_decimal(seconds) } else { ['-'] }
}
