// What the page's code knows of the layouts, which it takes from site/layout.css as it's built.

const styles: Str = embed "../layout.css"

// The first of the two conditions in the large layout's query.
const wide_enough: Text = width_of_large_layout()

fn width_of_large_layout() -> Text {
  (_, some(rest)) =
    styles.cut_text("/* Large. */\n@media ") else panic("the large layout has moved")
  rest.cut_text(" and ").0
}

// Whether the window has the large layout's width. If it's short, it's sideways all the same.
pub fn is_wide() -> Bool { Window.matches_media(wide_enough) }
