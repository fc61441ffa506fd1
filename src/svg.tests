import ./lettering { Style }

test "a name can't add markup" {
  drawn = text(Style.name.wrap("<b>Q&A</b>", 500), 0, 0, ink)
  image = document("</title>", Extent { width: 9, height: 9 }, [drawn])
  expect image.contains(">&lt;b&gt;Q&amp;A&lt;/b&gt;</text>")
  expect image.contains("<title>&lt;/title&gt;</title>")
}

test "an arrow's head is at the end of its path" {
  drawn = arrow([Point.at(0, 0), Point.at(0, 50), Point.at(100, 50)], ink).into_text()
  expect drawn.contains(`<polyline points="0.0,0.0 0.0,50.0 87.0,50.0"`)
  expect drawn.contains(`<polygon points="100.0,50.0 87.0,43.5 87.0,56.5"`)
}
