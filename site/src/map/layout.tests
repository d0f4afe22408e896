import ../rules/test_lists { largest, list_of }
import ../rules/sample_night { SampleFlight, sample_list }
import ../rules/test_plans { all_listed }

test "units are drawn to scale from the closed end of their lane" {
  pieces = all_listed([:osl_2, :del_2]).map(unit => Piece { unit, place: :lane(:c) })
  expect spot_for(pieces[0], pieces) == Spot { x: 456, y: 116, width: 64, height: 96 }
  expect spot_for(pieces[1], pieces) == Spot { x: 456, y: 206, width: 64, height: 76 }
}

test "however many units share a place, they stay inside the shed" (lane: Lane) {
  place = each(Place.lane(lane), Place.aisle(lane), Place.floor)
  pieces = each(sample_list, list_of(largest())).units.map(unit => Piece { unit, place })
  for piece in pieces {
    spot = spot_for(piece, pieces)
    expect spot.height > 0 and spot.y + spot.height / 2 < wall_y
    expect spot.x - spot.width / 2 > 30 and spot.x + spot.width / 2 < east_wall_x
  }
}

test "no two lanes overlap" {
  for i in 1..Lane.all.size {
    (west, east) = (Lane.all[i - 1], Lane.all[i])
    expect lane_x(west) + lane_width(west) / 2 < lane_x(east) - lane_width(east) / 2
  }
}

test "blockers stand side by side in the aisle, clear of their lane's mouth" {
  pieces = all_listed([:znz_5, :del_2]).map(unit => Piece { unit, place: :aisle(:c) })
  expect pieces.map(piece => spot_for(piece, pieces).x) == [580, 518]
}

test "units are drawn on their own aircraft, from its nose in loading order" {
  pieces = all_listed([:cai_1, :cai_2])
    .map(unit => Piece { unit, place: :aboard(SampleFlight.cai.listed()) })
  spots = pieces.map(piece => spot_for(piece, pieces))
  expect spots.map(spot => (spot.x - stand_x(SampleFlight.cai.listed()), spot.y - stand_y))
    == [(0, -34), (0, -20)]
}

test "a full load stays within its aircraft, short of the tail" {
  pieces = list_of(largest()).units.map(unit => Piece { unit, place: :aboard(unit.flight) })
  for piece in pieces {
    spot = spot_for(piece, pieces)
    expect spot.y - stand_y == 12 * piece.unit.turn - 60 and spot.height <= 12
  }
}
