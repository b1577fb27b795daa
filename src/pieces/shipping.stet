// Finds what's ready, and marks a van's pieces as delivered, as src/loads.stet decides.
part of pieces

// Returns what would ship today, in the order of the items' ids.
pub fn packing_list(edit tx: Tx, party: Party, today: Date) -> List<Parcel> {
  claim before loads.pack(_, registry, day) { registry == party.registry and day == today }
  claim if succeeds {
    any loads.pack(_, _, _) returned parcels { parcels == result }
  }

  loads.pack(tally_items(edit tx, party), party.registry, today)
}

fn tally_items(edit tx: Tx, party: Party) -> List<ItemTally> {
  tx.all<ItemTally>("select * from {tallies(access.items(party))} counted order by id")
}

// Ships just what staff have packed, provided that it may go on the van's day.
pub fn deliver(edit tx: Tx, clerk: Clerk, delivery_id: Int, van: Van, day: Date) -> Shipment {
  proved require if van.partial or van.late { loads.is_listing(van.contents) }

  // The pieces that are asked for are those that staff listed, once that has passed the check.
  claim before oldest(parcels, state) {
    parcels == van.contents
      and state == :held
      and any loads.check_load(_, asked, registry, judged_on) returned _ {
        asked == van and registry == clerk.party.registry and judged_on == day
      }
  }

  items = tally_items(edit tx, clerk.party)
  shipment = loads.check_load(items, van, clerk.party.registry, day)
  used = loads.consents_used(items, van.contents, clerk.party.registry, day)
  leaving = oldest(van.contents, :held)
  tx.execute("update {leaving} set state = 'delivered', delivery_id = {delivery_id}")
  tx.execute("""
    update {access.items_to_ship(clerk)}
    set consent = case when id = any({used}) then null else consent end, delivered_count = (
      select count(*) from {access.all_pieces()}
      where piece.item_id = item.id and piece.state = 'delivered')
    where id = any({van.contents.map(parcel => parcel.item_id)})
    """)
  shipment
}

pub fn shipped_in(edit tx: Tx, party: Party, delivery_id: Int) -> List<Parcel> {
  tx.all<Parcel>("""
    select item_id, count(*) as quantity from {access.pieces(party)}
    where delivery_id = {delivery_id} group by item_id order by item_id
    """)
}
