import ../test_helpers/cables { Cable, splices }
import ../test_helpers/routes { long_route }
import ./survey { Survey }

fn splice_at(meters: Int) -> Event {
  Survey(Cable { end: 24_000, joints: splices([meters]) }.trace()).events[1]
}

test "the nearest pole is nearest along the route, and not along the fiber" {
  expect poles_near(long_route(), splice_at(7650)) == [1, 2, 0, 3, 4]
  expect poles_near(long_route(), splice_at(7750)) == [2, 1, 3, 0, 4]
  expect poles_near(Route(), splice_at(7750)).is_empty()

  twins = Route([Pole { name: "A", at: 900, coil: 50 }, Pole { name: "B", at: 900, coil: 100 }])
  expect poles_near(twins, splice_at(1000)) == [1, 0]
}

fn ties_after(tied: List<(Text, Length)>, position: Size) -> List<Length?> {
  poles =
    with_tie(long_route(tied: tied).poles, position, splice_at(5202), Cable { end: 24_000 }.trace())
  poles.map(pole => pole.tie)
}

test "tying an event again moves its tie, even one from an earlier trace, and no other" {
  expect ties_after([("B", 5100), ("C", 10_455)], 1) == [none, 5202, 10_455, none, none]
  expect ties_after([("A", 5202), ("C", 10_455)], 1) == [none, 5202, 10_455, none, none]
  expect ties_after([("A", 5196)], 1) == [none, 5202, none, none, none]
  expect ties_after([("A", 5195)], 1) == [5195, 5202, none, none, none]
  expect ties_after([("A", 5197), ("C", 5203)], 1) == [5197, 5202, none, none, none]
}

test "a fall can't be tied if it's the launch's, or is joined to something else" {
  (shot, number) =
    each((Cable { end: 15 }.trace(), 1), (Cable { end: 6000, joints: splices([5975]) }.trace(), 2))
  end = Survey(shot).end() else panic("the light stops")
  expect end.number == number and not end.can_be_tied()
}
