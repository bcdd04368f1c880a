import ./route { BadRoute }

// Why a request was refused. A refused request changes nothing.
pub type Refusal =
  | unknown_command
  | bad_arguments
  | exists  // The name is taken.
  | over_quota
  | unknown_fix(name: Text)
  | repeated_fix(name: Text)  // An airway lists it twice.
  | bad_boundary              // A sector's corners don't enclose one area.
  | flights_filed             // It's too late to add a sector.
  | bad_route(BadRoute)
  | unknown_flight
  | unknown_sector
  | off_route      // A rewind names a fix or a visit that the route doesn't have.
  | not_behind     // It names one that the flight hasn't reached.
  | too_far_ahead  // A console has sent too much behind a NEXT that waits.
