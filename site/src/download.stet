import browser

// The picture takes no colors from a style sheet, so its markup is a complete SVG file.
pub fn save_picture() {
  picture = document.query_selector("#picture") else panic("the picture isn't on the page")
  svg = XMLSerializer().serialize_to_string(picture)
  Files.download(Files.from_bytes("djenne-market-day.svg", "image/svg+xml", svg))
}
