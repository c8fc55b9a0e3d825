// The beats start at 0 s, 2.7 s and 6.1 s, and the film is 11 s long.
fn three_beats() -> Film { Film.new([(100, 0), (109, 1), (110, 0)]) }

fn attribute(html: Html, name: Str) -> Text {
  (_, some(rest)) = html.text().cut_text(" {name}='") else return ""
  rest.cut('\'').0
}

test "a beat is longer if more time passes or there's more to read, up to a point" {
  expect three_beats().beats.map(beat => beat.ends) == [2700, 6100, 11_000]
  expect Film.new([(0, 0), (100_000, 0)]).beats[0].ends == 5500
}

test "something appears as its beat starts" {
  html = three_beats().show("<circle/>", time => time == 109)
  expect attribute(html, "opacity") == "0"
  expect attribute(html, "values") == "0;0;1;1;0;0"
  expect attribute(html, "keyTimes") == "0.000000;0.245455;0.268182;0.554545;0.577273;1.000000"
}

test "something grows only while the clock runs" {
  html = three_beats().grow("<circle/>", time => if time == 100 { 0.5 } else { 1.0 })
  expect attribute(html, "transform") == "scale(0.5)"
  expect attribute(html, "values") == "0.5;0.5;1;1"
  expect attribute(html, "keyTimes") == "0.000000;0.081818;0.245455;1.000000"
}

test "what comes and goes within one long beat is seen" {
  html = Film.new([(0, 0), (120, 0)]).fade("<circle/>", time => if time == 60 { 1.0 } else { 0.0 })
  expect attribute(html, "values") == "0;0;1;1;0;0"
}

test "something is carried in an arc" {
  html = three_beats()
    .place("<circle/>", 30, time => Point { x: if time < 110 { 0 } else { 100 }, y: 50 })
  expect attribute(html, "values")
    == "0 50;0 50;6.7 42.5;25 27.5;50 20;75 27.5;93.3 42.5;100 50;100 50"
}

test "what never changes isn't animated, and what's never shown is left out" {
  expect three_beats().show("<circle/>", _ => true).text() == "<g opacity='1'><circle/></g>\n"
  expect three_beats().show("<circle/>", _ => false).text() == ""
}

test "an absence passes in a few seconds, however long it is and whatever ends in it" {
  night = Span { start: 0, end: each(5, 540, 4000) }
  film = Film.new([(0, 1), (1, 0), (2, 0), (3, 0), (night.end, 1)], [night])
  expect 4000 < film.beats[4].starts < 6000
}

test "there's still time to read what has to be done before leaving" {
  leaving = Film.new([(0, 4), (540, 1)], [Span { start: 0, end: 540 }]).beats[0]
  expect leaving == Beat { time: 0, starts: 0, settles: 6900, ends: 10_900 }
}
