// Runs random days in the store through the server, beside a plain record of what the brief says
// should have happened. src/record/ has the record, the actions and the comparison.
import keys { KeyChecks }
import server/scenarios
import ./record/actions { Action, DeliveriesBack, FarAhead, Few, Load, PieceAction, Plan, play }
import ./record/books { Ware, Who }
import ./scene { with_server }

with scenarios
with Keys, KeyChecks = scene.fake_keys()

type PieceActions = List<PieceAction> where it.size <= 25

test "the server agrees with a plain record of the pieces" (actions: PieceActions) {
  set_time_limit(5m)
  opening: List<PieceAction> = [
    :buy(:ann, :plate, 4),
    :buy(:bo, :plate, 4),
    :buy(:bo, :glass, 2),
    :buy(:cy, :plate, 3),
    :buy(:cy, :glass, 4),
    :arrive(:plate, 4),
    :arrive(:glass, 1),
  ]
  closing: List<PieceAction> = [
    :arrive(:plate, 3),
    :book_and_ship(:ann),
    :book_and_ship(:bo),
    :book_and_ship(:cy),
  ]
  with_server(() => {
    _ = play((opening + actions + closing).map(each => Action.pieces(each)))
  })
}

// Few random actions are finishings that go through, so here one is tried after each.
data Round { action: PieceAction, is_bo: Bool, plan: Plan }
type Rounds = List<Round> where it.size <= 8

test "the server agrees with a plain record as couples finish their sets" (rounds: Rounds) {
  set_time_limit(5m)
  opening: List<PieceAction> = [
    :buy(:ann, :plate, 2),
    :buy(:ann, :glass, 4),
    :reprice(:glass, 1),
    :buy(:ann, :glass, 1),
    :buy(:bo, :plate, 4),
    :buy(:bo, :glass, 2),
    :buy(:cy, :plate, 1),
    :arrive(:plate, 4),
    :arrive(:glass, 4),
  ]
  actions = opening + rounds.flat_map(round => {
    [round.action, PieceAction.finish(if round.is_bo { :bo } else { :ann }, round.plan)]
  })

  // By the third day, Bo is married too.
  with_server(() => {
    _ = play([Action.skip(3)] + actions.map(each => Action.pieces(each)))
  })
}

const plenty_for_ann: List<PieceAction> = [
  :buy(:ann, :plate, 4),
  :buy(:ann, :plate, 4),
  :buy(:ann, :glass, 4),
  :buy(:ann, :glass, 3),
  :arrive(:plate, 4),
  :arrive(:plate, 4),
  :arrive(:glass, 4),
  :arrive(:glass, 3),
  :buy(:bo, :plate, 1),
  :buy(:cy, :glass, 1),
  :consent(:ann, :plate, 2),
  :consent(:ann, :glass, 1),
]

// Few random loads can go, so here one is tried after each action, for a couple with plenty held.
data Run { action: PieceAction, load: Load }
type Runs = List<Run> where it.size <= 8

test "the server agrees with a plain record as full vans take part of what's ready" (
  runs: Runs,
  last: Load,
) {
  set_time_limit(5m)
  actions = plenty_for_ann
    + runs.flat_map(run => [run.action, PieceAction.book_and_ship_part(:ann, run.load)])

  // The deadline books a delivery for her next day at home, which is day 28.
  closing: List<Action> = [
    :skip_to_deadline(:ann, false),
    :skip(4),
    :pieces(:book_and_ship_part(:ann, last)),
    :plan,
    :see_through(:ann),
  ]
  with_server(() => {
    books = play(actions.map(each => Action.pieces(each)) + closing)
    expect Ware.all.all(ware => books.count(:ann, ware, "held") == 0)
  })
}

// In each lapse Ann books today's van, and staff try to record it, or another, some days later.
data Lapse { days: Few, meanwhile: Action, back: DeliveriesBack, load: Load }
type Lapses = List<Lapse> where it.size <= 6

test "the server agrees with a plain record as vans are recorded late" (
  lapses: Lapses,
  is_near_deadline: Bool,
) {
  set_time_limit(5m)
  opening = plenty_for_ann.map(each => Action.pieces(each))
    + List.filled(if is_near_deadline { 5 } else { 0 }, Action.skip(4))
  actions = lapses.flat_map(lapse => [
    Action.be_home(:ann, 0, 0),
    :book(:ann, 0),
    :skip(lapse.days),
    lapse.meanwhile,
    :ship_late(:ann, lapse.back, lapse.load),
  ])

  with_server(() => { _ = play(opening + actions) })
}

// Each couple have a set and part of another. Only Cy, who isn't married yet, is waiting for more.
// Their sets take different amounts of space, and one breakage would spoil Ann's.
const full_shelves: List<Action> = [
  :pieces(:buy(:ann, :glass, 3)),
  :pieces(:buy(:ann, :plate, 1)),
  :pieces(:buy(:bo, :plate, 4)),
  :pieces(:buy(:cy, :plate, 3)),
  :pieces(:choose_size(:cy, :plate, 2)),
  :pieces(:arrive(:glass, 3)),
  :pieces(:arrive(:plate, 4)),
  :pieces(:arrive(:plate, 4)),
  :pieces(:buy(:cy, :glass, 2)),
  :resize_room(14),  // They take 19, and it's crowded past 11.
]

type Actions = List<Action> where it.size <= 30

test "the server agrees with a plain record as the days pass" (actions: Actions) {
  set_time_limit(5m)
  closing: List<Action> = [
    :plan,
    :see_through(:bo),
    :skip_to_deadline(:ann, false),
    :see_through(:ann),
  ]
  with_server(() => { _ = play(full_shelves + actions + closing) })
}

// Few random days have a van that doesn't go. Here Cy's doesn't, before the wedding and with more
// on order, in a room that isn't crowded.
type Sequel = List<Action> where it.size <= 10

test "the server agrees with a plain record after a van is missed" (actions: Sequel) {
  set_time_limit(5m)
  missed: List<Action> = [:resize_room(40), :book(:cy, 0), :skip(1)]
  with_server(() => {
    _ = play(full_shelves + missed + actions.flat_map(action => [action, Action.plan]))
  })
}

// In each, a couple book a far-off day, and staff then move their deadline.
data Correction { who: Who, booked: FarAhead, deadline: FarAhead, meanwhile: Action }
type Corrections = List<Correction> where it.size <= 6

test "the server agrees with a plain record as deadlines are corrected" (corrections: Corrections) {
  set_time_limit(5m)
  mistyped = Who.all.map(who => Action.correct_deadline(who, 112))
  actions = corrections.flat_map(each => [
    Action.book_far_ahead(each.who, each.booked),
    each.meanwhile,
    :correct_deadline(each.who, each.deadline),
  ])

  with_server(() => { _ = play(full_shelves + mistyped + actions) })
}

// Random actions might stop reaching some of these, and nobody would notice.
test "the record follows a season with every kind of delivery, and every way for one to end" {
  season: List<Action> = [
    :plan,
    :decline(:bo),
    :plan,
    :accept(:cy),
    :skip_past_delivery(:ann),
    :see_through(:cy),
    :book(:ann, 14),
    :be_home(:ann, 16, 16),
    :skip_to_deadline(:bo, false),
    :be_home(:bo, 8, 8),
    :see_through(:bo),
  ]
  with_server(() => {
    books = play(full_shelves + season)
    stories = books.diaries.map(diary => diary.trips.map(trip => "{trip.reason} {trip.status}"))
    expect stories[0] == ["all_arrived expired", "requested withdrawn", "all_arrived proposed"]
    expect stories[1] == ["crowded declined", "all_arrived withdrawn", "deadline shipped"]
    expect stories[2] == ["crowded missed", "rearranged shipped"]
  })
}
