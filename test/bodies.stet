// The request bodies that the scripts and the scenes both build.

// For a flat write or a record edit. `cells` is a JSON object.
pub fn write_of(cells: Str) -> Text { `{"cells":` + cells + "}" }

// Adds the code from a warning or a preview to a request.
pub fn with_confirm(request: Str, code: Str) -> Text {
  `{"confirm":"#",`.replace("#", code) + request[1..]
}
