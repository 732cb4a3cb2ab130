// The parts that the puzzle sheet and the key share.
import markup
import ./board { Board, Dot, Puzzle }
import ./solver { Grade }

// A cell's width in a picture, which sets the scale of all that's drawn on a board.
pub const unit = 100

pub const page_width = 1000
const margin = 60
const board_top = 110

pub fn center(dot: Dot) -> (Int, Int) { ((dot.x + 1) * unit / 2, (dot.y + 1) * unit / 2) }

pub fn grid(board: Board, color: Str) -> Html {
  var lines = ""
  for x in 1..board.width { lines.add("M{x * unit} 0V{board.height * unit}") }
  for y in 1..board.height { lines.add("M0 {y * unit}H{board.width * unit}") }
  "<path d='{lines}' stroke='{color}' stroke-width='2'/>"
}

pub fn dots(puzzle: Puzzle, fill: Str, rim: Str) -> List<Html> {
  puzzle.dots.map(dot => {
    (x, y) = center(dot)
    "<circle cx='{x}' cy='{y}' r='15' fill='{fill}' stroke='{rim}' stroke-width='5'/>\n"
  })
}

// Draws three stars, with one filled for each step of the grade.
fn stars(grade: Grade, color: Str) -> List<Html> {
  Grade.all.map(level => {
    fill = if level.stars <= grade.stars { color } else { "none" }
    """
      <path transform="translate({page_width / 2 + 64 * (level.stars - 2)} 58)" fill="{fill}"
        d="M0-24 6-8 23-7 10 3 14 20 0 11-14 20-10 3-23-7-6-8Z" stroke="{color}" stroke-width="3"/>

      """
  })
}

pub data Page {
  board: Board,
  grade: Grade,
  ink: Text,
  background: Html,
  picture: Html,  // in the board's own units
  footer: Html = "",
  footer_height: Int = 0,
}

// Returns an `svg` element, with the picture scaled so that the board's longer side fills the page.
// The recipe is the options that make it again, which aren't drawn.
pub fn Page.svg(self, recipe: Str? = none) -> Html {
  room = page_width - 2 * margin
  shown_height = room * @board.height / max(@board.width, @board.height)
  footer_top = board_top + shown_height + margin
  """
    <svg xmlns="http://www.w3.org/2000/svg" viewBox="0 0 {page_width} {footer_top + @footer_height}" stroke-linejoin="round" stroke-linecap="round" data-options="{markup.attribute_text(recipe)}">
    {@background}
    {stars(@grade, @ink)}
    <svg x="{margin}" y="{board_top}" width="{room}" height="{shown_height}" viewBox="0 0 {@board.width * unit} {@board.height * unit}" overflow="visible">
    {@picture}
    </svg>
    <g transform="translate(0 {footer_top})">{@footer}</g>
    </svg>

    """
}
