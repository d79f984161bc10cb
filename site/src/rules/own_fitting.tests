import ./geometry { point }

test "a fitting reads back as it was written" (fitting: OwnFitting) {
  expect json.try_decode<OwnFitting>(json.encode(fitting)) == fitting
}

test "each standing is written as earlier pages wrote it" {
  cases: List<(Standing, Str)> = [
    (:sure, `"sure"`),
    (:doubtful(:on_its_way), `"doubtful"`),
    (:doubtful(:disputed(point(1, 2))), `"doubtful","mixed_at":{"x":1000,"y":2000}`),
    (:aside(none), `"aside"`),
    (:aside(point(1, 2)), `"aside","mixed_at":{"x":1000,"y":2000}`),
  ]
  for (standing, written) in cases {
    expect json.encode(OwnFitting { spot: Spot { row: 0, line: 0 }, own: Own {}, standing })
      == `{"spot":{"row":0,"line":0},"own":{},"standing":STANDING}`.replace("STANDING", written)
  }
}
