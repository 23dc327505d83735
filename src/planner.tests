import ./helpers { minute }
import ./priorities { Purpose }
import ./state { Street }

// Streets in a line, about 111 meters apart.
fn town(street_count: Size) -> Board {
  Board {
    street_ids: List.filled_by(street_count, i => "{i}"),
    streets: List.filled_by(street_count, i => Street {
      name: "{i}",
      latitude: F64(i) / 1_000.0,
      longitude: 0.0,
    }),
    bookings: [],
    recounts: [],
  }
}

fn visit(board: Board, street: Size, start: Int) -> Visit {
  Visit { place: board.streets[street].place(), time: slot_at(minute(start)) }
}

// Adds slots for other students, which are counted on time if they start before minute 0.
fn add_round(edit board: Board, start: Int, streets: [Size]) {
  for street in streets {
    time = slot_at(minute(start))
    progress: boards.Progress = if start < 0 { :counted(time) } else { :not_counted }
    board.bookings.push(Booking { time, street, progress })
  }
}

// The purpose, street and minute of each offer, given each opening's minute and who else is free.
fn queue(
  board: Board,
  openings: [(Int, Size)],
  diary: Diary = Diary(),
) -> List<(Purpose, Size, Int)> {
  offers = Planner(board, minute(0)).offers(
    diary,
    openings.map(((start, others_free)) => Opening { start: minute(start), others_free }),
    List<Size>.filled_by(board.streets.size, street => street),
  )

  offers.map(
    offer => (offer.priority.purpose(), offer.street, offer.visit.time.start.seconds() / 60)
  )
}

test "a round opens in the largest group but the nearest count's, when the most others are free" {
  var board = town(7)
  add_round(edit board, -60, [2, 3])
  add_round(edit board, -30, [4, 5, 6])
  expect queue(board, [(30, 1), (60, 3)]) == [(:opens_round, 2, 60), (:opens_round, 2, 30)]
  expect queue(town(0), [(30, 1)]) == []
}

test "a round opens later, if that gives time to walk to another group" {
  var board = town(8), diary = Diary()
  add_round(edit board, -60, [4, 5, 6, 7])
  add_round(edit board, 30, [0, 1, 2, 3])
  expect diary.book("a", "0", visit(board, 0, 30))
  expect queue(board, [(45, 2), (60, 1)], diary) == [(:opens_round, 4, 60), (:opens_round, 0, 45)]
}

test "joining a round comes first, and brings in the largest unconnected group" {
  var board = town(6)
  add_round(edit board, -60, [0, 1, 2])
  add_round(edit board, -30, [4, 5])
  add_round(edit board, 60, [0])
  expect queue(board, [(30, 9), (60, 0)])[0] == (:links_groups, 4, 60)
}

test "a lone counter gets a partner before a full round grows" {
  var board = town(6)
  add_round(edit board, 30, [0, 1])
  add_round(edit board, 60, [0])
  expect queue(board, [(30, 0), (60, 0)])[0] == (:links_groups, 2, 60)
}

test "once all are connected, the weakest link is checked" {
  var board = town(4)
  for start in [-120, -105, -90] { add_round(edit board, start, [0, 1, 3]) }
  add_round(edit board, -60, [1, 2])
  add_round(edit board, 60, [0])
  expect queue(board, [(30, 1), (60, 0)]) == [(:checks_weak_link, 2, 60), (:opens_round, 2, 30)]
}

test "a link that was missed, came late or was set aside is planned again" {
  var board = town(2)
  add_round(edit board, -120, [0, 1])
  add_round(edit board, 60, [0])
  expect queue(board, [(60, 0)]) == [(:checks_weak_link, 1, 60)]

  board.bookings[1].progress =
    each(boards.Progress.not_counted, :counted(slot_at(minute(-105))), :set_aside)

  expect queue(board, [(60, 0)]) == [(:links_groups, 1, 60)]
}

test "only streets that are free and in reach are offered" {
  var board = town(10), diary = Diary()
  add_round(edit board, 60, [7])
  expect diary.book("a", "9", visit(board, 9, 45))
  expect queue(board, [(45, 1), (60, 1)], diary) == [(:links_groups, 8, 60)]

  add_round(edit board, 60, [8, 9])
  expect queue(board, [(60, 1)], diary) == []
}
