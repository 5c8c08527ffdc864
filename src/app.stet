// The state of the interface.
import ./drawings { Drawing }
import ./editors { Editor }
import ./grid { Point }

pub data App {
  editor: Editor,
  corner: Point,                // The point at the top left of the pad.
  selected: Size = 0,           // The molecule that's selected in the list.
  save_problem: Text? = none,   // This is shown until a save works.
  notice: Text = "",            // This is shown until the next key.
  shows_numbers: Bool = false,  // Whether the atoms of duplicates are numbered to match.
}

pub fn App.new(take drawing: Drawing) -> App {
  editor = Editor(drawing)
  App { corner: editor.cursor.minus(Point(1, 1)), editor }
}

// Scrolls as little as possible to show the cursor and, if there's room, the points around it.
pub fn App.scroll_to_cursor(edit self, visible: Point) {
  @corner.x = scrolled(@corner.x, visible.x, @editor.cursor.x)
  @corner.y = scrolled(@corner.y, visible.y, @editor.cursor.y)
}

fn scrolled(first: Int, count: Int, cursor: Int) -> Int {
  margin = if count >= 3 { 1 } else { 0 }
  first.clamp(cursor + margin - (count - 1), cursor - margin)
}
