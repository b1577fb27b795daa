// Reads back all that the server shows, and expects it to agree with the plain record.
import json { Json }
import /src/scene { Pair, staff, stock_of }
import ./books { Books, Choice, Finishing, ShortSet, Ware, Who, item_at }

data Planned is Json { reason: Text, status: Text, day: Text }
data Numbered is Json { id: Int }
data Detail is Json { short_sets: List<ShortSet>? }
data Given is Json { giver: Text, former_givers: List<Text>, finishing_id: Int? }
data Quote is Json { item_id: Int, lacks: Int, cost_cents: Int, trade_cents: Int? }

data Listed is Json {
  id: Int,
  item_id: Int,
  giver: Text,
  state: Text,
  times_broken: Int,
  price_cents: Int,
  traded_in: Int?,
}

pub fn compare(record: Books, couples: [Pair]) {
  for who in Who.all {
    listed = json.decode<List<Listed>>(couples[Int(who)].get("/pieces").json_at("items"))
    expect listed.size == record.pieces.count(piece => piece.who == who)
    for shown in listed {
      piece = record.pieces[shown.id - 1]
      expect (shown.item_id, shown.giver, shown.state, shown.times_broken)
        == (
          item_at(who, piece.ware) + 1,
          record.giver(piece.gift_id),
          piece.state,
          piece.times_broken,
        )
      expect (shown.price_cents, shown.traded_in) == (piece.cents, piece.traded_in)
    }

    gifts = json.decode<List<Given>>(couples[Int(who)].get("/gifts").json_at("items"))
    expect gifts.map(gift => (gift.former_givers + [gift.giver], gift.finishing_id))
      == record.gifts.filter(gift => gift.who == who).map(gift => (gift.names, gift.finishing_id))

    expect couples[Int(who)].credit() == record.credit[Int(who)]
    items = couples[Int(who)].get("/items")
    for ware in Ware.all {
      expect json.decode<Choice>(items.json_at("items.{Int(ware)}"))
        == record.choices[item_at(who, ware)]
      expect items.int_at("items.{Int(ware)}.ready") == record.may_ship(who, ware)
      expect items.int_at("items.{Int(ware)}.wanted") == record.wanted[item_at(who, ware)]
    }

    expect json.decode<List<Quote>>(couples[Int(who)].get("/offer").json_at("items"))
      == Ware.all.filter(ware => record.odd(who, ware) > 0).map(ware => Quote {
        item_id: item_at(who, ware) + 1,
        lacks: record.lacks(who, ware),
        cost_cents: record.net(who, [ware], []),
        trade_cents: record.trade_cents(who, ware),
      })

    deliveries = couples[Int(who)].get("/deliveries").json_at("items")
    trips = json.decode<List<Planned>>(deliveries)
    expect trips.reversed() == record.diaries[Int(who)].trips.map(trip => Planned {
      reason: trip.reason,
      status: trip.status,
      day: scene.on_day(trip.day),
    })

    for at, trip in json.decode<List<Numbered>>(deliveries).reversed() {
      detail = json.decode<Detail>(couples[Int(who)].get("/deliveries/{trip.id}").body)
      expect detail.short_sets == record.diaries[Int(who)].trips[at].short_sets
    }
  }

  expect staff().get("/room").int_at("used") == record.used_space()

  var finishings = json.decode<List<Finishing>>(staff().get("/finishings").json_at("items"))
  for edit finishing in finishings {
    for edit shelving in finishing.shelving { shelving.assigned.sort_by(each => each.item_id) }
  }

  expect finishings.reversed() == record.finishings

  for ware in Ware.all {
    stock = stock_of(Int(ware) + 1)
    expect stock.int_at("arrived") == record.arrived[Int(ware)]
    expect stock.int_at("broken") == record.broken[Int(ware)]
    for state in ["on_order", "held", "delivered"] {
      expect stock.int_at(state) == Who.all.sum(who => record.count(who, ware, state))
    }

    spare = stock.int_at("spare")
    expect spare == record.spare(ware)
    expect spare == 0 or Who.all.all(who => record.count(who, ware, "on_order") == 0)
  }
}
