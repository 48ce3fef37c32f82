test "a name ends at the last =, and both parts are read as in a record" {
  by_camera = parse([" r5-a = -4/3, .67 ,8/3 ", "Body=2=0 -2 +2"])
  expect by_camera.map((camera, line) => "{camera}: {brackets.format(line)}")
    == ["R5-A: -1.3 +0.7 +2.7", "BODY=2: 0 -2 +2"]
}

test "an option needs a name, a good line, and a camera of its own" {
  expect parse([each("", "-2 0 +2", "=-2 0 +2", " =-2 0 +2")]) fails :no_camera
  expect parse([each("a=", "a=-2 0")]) fails :bad_bracket("A", :size)
  expect parse(["a=-2 0 +2="]) fails :bad_bracket("A=-2 0 +2", :size)
  expect parse(["a=dark normal bright"]) fails :bad_bracket("A", :value)
  expect parse(["a=0 0.7 2/3"]) fails :bad_bracket("A", :repeat)
  expect parse(["a=-2 0 +2", "b=-2 0 +2", "A =-2 0 +2"]) fails :repeated("A")
}
