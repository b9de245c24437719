import ./canvas { Canvas, Paper }

test "a picture asks to be printed on the whole of an A4 page" {
  file = svg_file(Canvas(each(Paper.all)).svg(""))
  expect file.starts_with("{page_setup}\n<svg xmlns=") and file.ends_with("</svg>\n")
  expect file.contains(`@page{size:A4;margin:0}`)
}

test "a book has its pages in order, and nothing else to print" {
  first = Canvas(:blue).svg("First")
  second = Canvas(:blue).svg("Second")
  file = html_file("Lunch", [first, second])
  expect file.contains("<body>\n{first.xml()}{second.xml()}</body>")
  expect file.contains(`@page { size: A4; margin: 0 }`)
}
