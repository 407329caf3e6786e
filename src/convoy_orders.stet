// The captain's orders to the freighters.
part of convoy

pub type Refusal = not_at_sea(ShipIndex)

// Gives an order to the chosen ship, or else to the convoy. Returns why not, if it's refused.
pub fn Convoy.give_order(edit self, order: ShipOrder, chosen: ShipIndex?) -> Refusal? {
  i = chosen else {
    for edit ship in @ships { ship.obey(order) }
    return none
  }

  if i >= @ships.size or not @ships[i].is_at_sea() { return :not_at_sea(i) }
  @ships[i].obey(order)
  none
}
