test "a stake flies from the loser to the winner" {
  flight = flight_of(Bet { winner: grid.cell_at(7, 3), loser: grid.cell_at(4, 2), stake: 20 })
  expect (flight.place(0) - vec2(4.5, 2.5)).length() < 0.01
  expect (flight.place(1) - vec2(7.5, 3.5)).length() < 0.01
}

test "eight times the fortune makes a shell twice as wide, and someone who's broke has a speck" {
  radii = [F32(0), 1, 8].map(fortune => shell_radius(Heap { at: Vec2.zero(), fortune }))
  expect radii.map(radius => F64(radius).to_fixed(2)) == ["0.07", "0.36", "0.72"]
}

test "a round's stakes land before another round's take off" {
  var flights = Flights()
  flights.advance(1, [], 0.1)
  flights.advance(2, [], 0.5)
  expect flights.round == 1
  flights.advance(3, [], 0.5)
  expect flights.round == 3
}
