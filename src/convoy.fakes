// What only this module may do to a Convoy, for the tests that stage one.

pub fn of_ships(take ships: List<Freighter>) -> Convoy { Convoy { ships } }
