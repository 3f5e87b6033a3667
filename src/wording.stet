// What the words of each call mean, and what a route or a row has to be, byte for byte. Only claims
// use this.
import ./digits { spells }
import ./protocol { Call, CallId, Command, Departure, MapLine, ReportLine, Stretch }
import ./search { Route }
import ./state { Version }
import ./streets { Junction, Leg, RouteStep, Street }

pub spec fn says_call(words: [List<u8>], call: Call) -> Bool {
  words.size >= 2 and spells(words[0], call.id) and says_command(words[1], words[2..], call.command)
}

pub spec fn says_command(name: [u8], rest: [List<u8>], command: Command) -> Bool {
  match command {
    :load(count) => name == "load" and rest.size == 1 and spells(rest[0], count)
    :close(ids) => name == "close" and spell_all(rest, ids)
    :reopen(ids) => name == "reopen" and spell_all(rest, ids)
    :closures(version) => name == "closures" and rest.size == 1 and spells(rest[0], version)
    :traffic => name == "traffic" and rest.size == 0
    :times(version, steps) => name == "times"
      and rest.size >= 1
      and spells(rest[0], version)
      and say_steps(rest[1..], steps)
    :trip(from, to) =>
      name == "trip" and rest.size == 2 and says_departure(rest[0], from) and spells(rest[1], to)
    :table(sources, targets) => name == "table"
      and sources.size < rest.size
      and rest[sources.size] == "to"
      and spell_all(rest[..sources.size], sources)
      and spell_all(rest[sources.size + 1..], targets)
    :cancel => name == "cancel" and rest.size == 0
  }
}

pub spec fn spell_all(words: [List<u8>], numbers: [u32]) -> Bool {
  words.size == numbers.size and every i in 0..words.size { spells(words[i], numbers[i]) }
}

pub spec fn says_map_line(words: [List<u8>], line: MapLine) -> Bool {
  match line {
    :street(street) => says_street(words, street)
    :ban(turn) => words.size == 4
      and words[0] == "ban"
      and spells(words[1], turn.from)
      and spells(words[2], turn.via)
      and spells(words[3], turn.onto)
    :no_u_turns => words.size == 1 and words[0] == "no_u_turns"
    :end => words.size == 1 and words[0] == "end"
  }
}

pub spec fn says_street(words: [List<u8>], street: Street) -> Bool {
  words.size == 4
    and words[0] == kind_of(street)
    and spells(words[1], street.from)
    and spells(words[2], street.to)
    and spells(words[3], street.seconds)
}

pub spec fn kind_of(street: Street) -> [u8] {
  if street.is_one_way { "oneway" } else { "twoway" }
}

pub spec fn says_report_line(words: [List<u8>], line: ReportLine) -> Bool {
  match line {
    :time(stretch, seconds) => words.size == 3
      and words[0] == "time"
      and says_stretch(words[1], stretch)
      and spells(words[2], seconds)
    :usual(stretch) => words.size == 2 and words[0] == "usual" and says_stretch(words[1], stretch)
    :reset => words.size == 1 and words[0] == "reset"
    :end => words.size == 1 and words[0] == "end"
  }
}

pub spec fn says_stretch(word: [u8], stretch: Stretch) -> Bool {
  junction = stretch.toward else return spells(word, stretch.street)
  any at in 0..word.size {
    word[at] == '>' and spells(word[..at], stretch.street) and spells(word[at + 1..], junction)
  }
}

pub spec fn says_departure(word: [u8], departure: Departure) -> Bool {
  match departure {
    :junction(junction) => spells(word, junction)
    :step(step) => says_stretch(word, Stretch { street: step.street, toward: step.to })
  }
}

pub spec fn say_steps(words: [List<u8>], steps: [RouteStep]) -> Bool {
  words.size == steps.size and every i in 0..words.size {
    says_stretch(words[i], Stretch { street: steps[i].street, toward: steps[i].to })
  }
}

pub spec fn trip_text(id: CallId, version: Version, from: Junction, found: Route?) -> [u8] {
  route = found else return "{id} no_route {version}\n".bytes
  "{id} route {version} {route.seconds} {from}".bytes
    + route.legs.flat_map(leg => leg_text(leg))
    + ['\n']
}

pub spec fn leg_text(leg: Leg) -> [u8] { [u8(' ')] + decimal(leg.street) + ['>'] + decimal(leg.to) }

pub spec fn row_text(id: CallId, version: Version, index: Size, times: [Int?]) -> [u8] {
  "{id} row {version}".bytes
    + [' ']
    + decimal(index)
    + times.flat_map(time => entry_text(time))
    + ['\n']
}

pub spec fn entry_text(time: Int?) -> [u8] {
  [u8(' ')] + if time is some(seconds) { signed_decimal(seconds) } else { ['-'] }
}
