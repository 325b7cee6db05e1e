import ./column_sheet
import ./diagram
import ./helpers { Side5To6, between }
import ./key
import ./page_sheet
import ./puzzle
import ./recipe { Level, Recipe }
import ./walkthrough { steps_from }

// Every kind of picture that the program saves, with one style of quotes.
fn pictures_of(recipe: Recipe) -> List<Text> {
  made = puzzle.make(recipe)
  steps = diagram.draw(made, steps_from(made.dots, made))
  [page_sheet.draw(made), column_sheet.draw(made), key.draw(made), steps].map(svg => {
    svg.replace("'", `"`)
  })
}

// The ids that a picture refers to.
fn references_in(svg: Str) -> List<Text> {
  links = svg.split_text(`href="#`).list()[1..].map(rest => "{rest.cut('"').0}")
  links + svg.split_text("url(").list()[1..].map(rest => "{between(rest, "#", ")")}")
}

// The first element with this id, which is the one that a browser uses.
fn element_in(document: Str, id: Str) -> Text? {
  (before, after) = document.cut_text(" id=\"{id}\"")
  opening = try before.cut_last('<').1
  (attributes, contents) = (try after).cut('>')
  if attributes.ends_with("/") { return opening + attributes }
  opening + attributes + (try contents).cut_text("</{opening.cut(' ').0}>").0
}

// Pictures in one web page share their ids and their style sheets. test/pasted.py looks at pixels.
test "a picture refers to the same shapes, whichever picture comes before it in a web page" (
  across: Side5To6,
  down: Side5To6,
  level: Level,
  explains_border: Bool,
  seed: u32,
) {
  set_time_limit(120s)
  first = Recipe { shape: Shape { width: across, height: down }, level, explains_border, seed }
  recipes = [
    first,
    Recipe { ..first, shape: Shape { width: across + 1, height: down } },
    Recipe { ..first, shape: Shape { width: across, height: down + 1 } },
    Recipe { ..first, level: Level.all[(Int(level) + 1) % Level.all.size] },
    Recipe { ..first, explains_border: not explains_border },
    Recipe { ..first, seed: seed +% 1 },
  ]

  pictures = recipes.flat_map(recipe => pictures_of(recipe))
  for picture in pictures {
    expect not picture.contains("<style")
    for id in references_in(picture) {
      expect element_in(picture, id) is some(own)
        and pictures.all(other => element_in(other + picture, id) == own)
    }
  }
}
