import ./reader

const two_corners = """
  speed 36
  lanes 1
  times 0:00 0:30 1:00
  intersection West
    crossing avenue 10 street 10
    eastbound left 25 arrivals 600 1200
    westbound
    northbound right 100 arrivals 225 225
    southbound none
  block 200
  intersection East
    crossing avenue 10 street 10
    eastbound
    westbound arrivals 450 450
    northbound none
    southbound arrivals 450 450
  """

test "loads follow the traffic along the avenue" {
  avenue = reader.read_avenue(two_corners)
  loads = Loads.of(avenue, Road.of(avenue))
  expect loads.at(0, :eastbound, :left) == 225.0 / 1800.0
  expect loads.at(1, :eastbound, :through) == (675.0 + 225.0) / 1800.0
  expect loads.at(0, :westbound, :through) == 450.0 / 1800.0
}

test "a first guess shares out the green by load, and follows its wave" {
  avenue = reader.read_avenue(two_corners)
  road = Road.of(avenue)
  plans = Wave.all.map(wave => first_guess(avenue, road, Loads.of(avenue, road), 90, wave))
  expect plans.map(plan => plan.timings[1].choice.offset) == [20, 70, 0]
  expect plans[0].timings[1].choice.avenue_half == 60
}
