// The commands that only earlier builds logged. A start runs its log again, so each has to do just
// what it did then. No request leads here, so you can skip this folder unless you're changing a
// rule.
part of exercise

// As `file`, except that the line counts as part of the sector.
pub fn Exercise.file_by_touch(edit self, callsign: Name, tokens: [Text]) -> List<Name> {
  claim if fails { identical(self, old self) }
  claim if succeeds {
    result == route.fixes_up_to(@chart, tokens, tokens.size)
      and @flights.get(callsign) is some(filed)
      and filed.route == result
      and filed.passed == 0
  }

  spec may_add = not (old @flights).has(callsign) and old @flights.size < max_flights
  spec spare_strips = max_strips - (old @flights).values().sum(filed => filed.strips.size)

  claim if succeeds { route.is_valid(@chart, tokens, 0) }
  claim if may_add and route.expand(@chart, tokens) returns fixes {
    succeeds == (Flight.new_by_touch(@chart, fixes).strips.size <= spare_strips)
  }

  claim if may_add and route.expand(@chart, tokens) fails fault {
    fails :bad_route(given) and given == fault
  }

  fixes = @route_for_new_flight(callsign, tokens)
  filed = Flight.new_by_touch(@chart, fixes)
  @check_room_for_strips(filed.strips.size)
  @flights[callsign] = filed
  fixes
}

// As `rewind`, except that it gives no notices.
pub fn Exercise.rewind_silently(edit self, callsign: Name, target: Target?) -> List<Name> {
  claim if fails { identical(self, old self) }
  claim has_only_changed(old @flights, @flights, callsign)

  claim if succeeds {
    @flights[callsign].passed <= (old @flights)[callsign].passed
      and @flights[callsign].route == (old @flights)[callsign].route
      and @flights[callsign].has_same_strips((old @flights)[callsign])
  }

  claim if succeeds {
    every sector: Name {
      if @flights[callsign].is_due_spec(sector) { (old @flights)[callsign].is_due_spec(sector) }
    }
  }

  claim if (old @flights).get(callsign) is some(was) {
    (if was.passed_at(target) fails refusal { fails given and given == refusal })
      and if was.passed_at(target) returns passed {
        succeeds
          and if passed == was.passed {
            identical(self, old self)
          } else {
            identical(@flights[callsign], was.rewound_silently(@chart, passed))
          }
      }
  } else {
    fails :unknown_flight
  }

  claim if succeeds {
    every sector: Name {
      result.count_of(sector)
        == if @flights[callsign].is_pending(sector)
            and not (old @flights)[callsign].is_pending(sector) {
              1
            } else {
              0
            }
    }
  }

  claim if succeeds {
    is_requeued(old @queues, @queues, callsign, (old @flights)[callsign], @flights[callsign])
  }

  was = @flights.get(callsign) else fail Refusal.unknown_flight
  passed = was.passed_at(target)
  if passed == was.passed { return [] }

  now = was.rewound_silently(@chart, passed)
  pending = now.pending_since(was)
  replace_flight(edit self, callsign, now)
  pending
}
