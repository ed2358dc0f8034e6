// The delivery routes. Stops are numbered from 0 in walking order, straight on from one route to
// the next, so mail that's in order of stop is also in order for every route.
import ./refusal { Refusal }
import ./spelling { key_of }

// These quotas bound one connection's memory.
const max_routes = 1_000
const max_stops = 20_000

pub type RouteName = Text where is_printable(it) and 1 <= it.size <= 32 and not it.has(' ')
pub type Address = Text where is_printable(it) and 1 <= it.size <= 100

fn is_printable(text: Str) -> Bool { text.chars.all(c => not c.is_unsafe_to_print()) }

pub data Stop { route: Size, address: Address }

pub type Routes {
  pub readonly names: List<RouteName> = [],
  pub readonly stops: List<Stop> = [],
  is_latest_open: Bool = false,  // Only the latest route can take stops, and only while it's open.
  name_keys: Set<Text> = Set(),
  stops_by_address_key: Map<Text, Size> = Map(),
}
  claim if @is_latest_open { @names.size > 0 }

  // Each route's stops have one stretch of numbers, after those of the routes before it.
  claim every stop in @stops { stop.route < @names.size }
  claim every j in 0..@stops.size {
    every i in 0..j { @stops[i].route <= @stops[j].route }
  }

  // A stop keeps its number, its address and its route.
  claim every method {
    (old @stops).is_prefix_of(@stops) and (old @names).is_prefix_of(@names)
  }

  // The index has each stop under its own address, and has nothing else.
  claim every at, stop in @stops { @stops_by_address_key.get(key_of(stop.address)) == at }
  claim every key, at in @stops_by_address_key {
    at < @stops.size and key_of(@stops[at].address) == key
  }

pub spec fn Stop.has_address(self, address: Address) -> Bool { key_of(@address) == key_of(address) }

// The route that the next stop would join.
pub spec fn Routes.open_route(self) -> Size? {
  if @is_latest_open { Size.of(@names.size - 1) } else { none }
}

pub spec fn Routes.has_open(self, name: RouteName) -> Bool {
  @open_route() is some(at) and key_of(@names[at]) == key_of(name)
}

pub fn Routes.new() -> Routes { Routes {} }

// Opens a new route, or the latest one again. Returns its name as it was first loaded.
pub fn Routes.open(edit self, name: RouteName) -> RouteName {
  claim if succeeds { @has_open(name) and @stops == old @stops }
  claim if fails { identical(self, old self) }
  claim if (old @names).last() is some(latest) and key_of(latest) == key_of(name) {
    succeeds and result == latest and @names == old @names
  } else if succeeds {
    result == name and @names == old @names + [name]
  }

  key = key_of(name)
  if @names.last() is some(latest) and key_of(latest) == key {
    @is_latest_open = true
    return latest
  }

  if @names.size >= max_routes { fail Refusal.over_quota(max_routes, "routes") }
  if not @name_keys.add(key) { fail Refusal.duplicate_route }
  @names.push(name)
  @is_latest_open = true
  name
}

pub fn Routes.close(edit self) { @is_latest_open = false }

pub spec fn Routes.closed(self) -> Routes { Routes { ..self, is_latest_open: false } }

// Adds a stop to the end of the open route.
pub fn Routes.add_stop(edit self, address: Address) {
  claim if succeeds {
    @stops == old @stops + [Stop { route: @names.size - 1, address }]
  }

  claim @names == old @names and @open_route() == (old self).open_route()
  claim fails
    == (@open_route() is none
      or old @stops.size >= 20_000
      or any stop in old @stops { stop.has_address(address) })
  claim if fails { identical(self, old self) }

  if not @is_latest_open { fail Refusal.no_route }
  if @stops.size >= max_stops { fail Refusal.over_quota(max_stops, "stops") }
  if @find_stop(address) is not none { fail Refusal.duplicate_address }
  @stops_by_address_key[key_of(address)] = @stops.size
  @stops.push(Stop { route: @names.size - 1, address })
}

pub fn Routes.find_stop(self, address: Address) -> Size? {
  // An address finds its own stop, and no other.
  claim every at, stop in @stops { (result == at) == stop.has_address(address) }
  claim if result is some(at) { at < @stops.size }

  @stops_by_address_key.get(key_of(address))
}

pub fn Routes.describe(self, stop: Size) -> Text {
  require stop < @stops.size

  "stop {stop + 1} route {@names[@stops[stop].route]} address {@stops[stop].address}"
}
