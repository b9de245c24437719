test "angles run clockwise from the top" {
  expect "{at(10.0, 10.0).polar(90.0, 2.5)}" == "12.5,10"
  expect at(0.0, 0.0).bearing(at(0.0, 3.0)) == 180.0
}

test "a picture has its paper, its shapes and its escaped words" {
  var canvas = Canvas(:blue)
  canvas.line(at(1.0, 2.0), at(3.0, 4.0 / 3.0), :plain)
  canvas.text(at(0.0, 0.0), "pork & <chive>", Style { size: 3.0 })
  svg = canvas.svg("Lunch").xml()
  expect svg.starts_with("<svg xmlns=") and svg.ends_with("</svg>\n")
  expect svg.contains(`fill="#17457f"`) and svg.contains(`d="M1,2 L3,1.33"`)
  expect svg.contains(">pork &amp; &lt;chive&gt;</text>")
}

test "a paragraph says where the next line would go" {
  var canvas = Canvas(:white)
  expect canvas.paragraph(at(5.0, 10.0), 14.0, "no you have it", Style { size: 4.0 })
    == at(5.0, 20.0)
}
