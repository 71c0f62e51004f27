import ./helpers { pin, polygon, square, traces }

fn boxes() -> List<Trace> {
  traces([square(0, 0, 100), square(200, 0, 100), square(400, 0, 100, tone: :soft)])
}

test "each kind of conflict is told apart" {
  (from, to) = (boxes(), boxes())
  pins = [pin((0, 0), (0, 0)), pin((0, 2), (0, 2))]
  expect conflict(from, to, pins, pin((0, 1), (0, 1))) is none
  expect conflict(from, to, pins, pin((1, 3), (1, 0))) is none
  expect conflict(from, to, pins, pin((0, 1), (0, 3))) == :out_of_order
  expect conflict(from, to, pins, pin((0, 1), (0, 2))) == :corner_taken
  expect conflict(from, to, pins, pin((0, 1), (1, 1))) == :outline_taken
  expect conflict(from, to, pins, pin((1, 1), (0, 1))) == :outline_taken
  expect conflict(from, to, pins, pin((1, 1), (2, 1))) == :other_tone
}

test "order goes by where the corners are, and not by the order that they were drawn in" {
  backward = traces([polygon([(0, 0), (0, 100), (100, 100), (100, 0)])])
  pins = [pin((0, 0), (0, 0)), pin((0, 2), (0, 2))]
  expect conflict(boxes(), backward, pins, pin((0, 1), (0, 3))) is none
  expect conflict(boxes(), backward, pins, pin((0, 1), (0, 1))) == :out_of_order
}

test "only the pins that conflict with earlier ones are left out" {
  pins = [pin((0, 0), (0, 0)), pin((0, 2), (0, 2)), pin((0, 1), (0, 3)), pin((1, 0), (1, 0))]
  expect fitting(boxes(), boxes(), pins) == [pins[0], pins[1], pins[3]]
}
