import ./samples { parkland }

test "a round that's left in a marsh comes back on firm ground, and goes on from there" {
  to_the_marsh: List<Event> = List.filled(54, Event.frame(50_000, false)) + [Event.press]
  round = play(parkland(), to_the_marsh + [Event.leave_and_return(0), Event.press])
  expect round.moves == [:press(90), :sinking, :press(90)] and round.score() == 3
}
