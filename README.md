# Sector flight strip handoff

A TCP server for training area controllers. It hands each flight's strip to a sector's console just
before the flight enters that sector.
