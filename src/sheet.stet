// Draws the sheet that a visitor gets, in one dark ink. It isn't given the answer, so it can't
// show it. Pictures below the board teach the rule.
import markup
import ./board { Board, Dot, Puzzle }
import ./drawing { Page, unit }
import ./outline
import ./solver { Grade }

const ink = "#1c2140"
const tint = "#d5d8e6"

// A small puzzle with a swirl, which comes first, and with each kind of dot.
const example = Puzzle {
  board: Board { width: 4, height: 3 },
  dots: [Dot { x: 2, y: 2 }, Dot { x: 5, y: 1 }, Dot { x: 0, y: 3 }, Dot { x: 6, y: 4 }],
}

fn blank(puzzle: Puzzle) -> Html {
  """
    {drawing.grid(puzzle.board, "#8d92ab")}
    <rect width="{puzzle.board.width * unit}" height="{puzzle.board.height * unit}" fill="none" stroke="{ink}" stroke-width="7"/>
    {drawing.dots(puzzle, ink, ink)}
    """
}

// Shows the example before and after it's solved, and then its swirl before and after a half turn.
// A moon rides on one arm, to show that the swirl has moved though its shape hasn't.
fn lesson() -> Html {
  key = solver.deduce(example, :medium)
  borders = key.regions().map(region => outline.path(region, 0)).join("")
  swirl = outline.path(key.reach(example.dots[0]), 0)
  marked: Html = """
    <path d="{swirl}" fill="{tint}" stroke="{ink}" stroke-width="12"/>
    <circle cx="150" cy="150" r="18" fill="{ink}"/>
    <path d="M66 24A30 30 0 1 0 66 76A27 27 0 0 1 66 24Z" fill="{ink}"/>
    """

  """
    <g transform="translate(62 0) scale(0.4)">
    {blank(example)}
    <path d="M440 150H540M510 120 540 150 510 180" fill="none" stroke="{ink}" stroke-width="12"/>
    <g transform="translate(580 0)">
    <path d="{swirl}" fill="{tint}"/>{blank(example)}
    <path d="{borders}" fill="none" stroke="{ink}" stroke-width="14"/>
    </g>
    <g transform="translate(1260 0)">{marked}</g>
    <circle cx="1725" cy="150" r="14" fill="{ink}"/>
    <path d="M1645 150A80 80 0 0 1 1805 150M1772 122 1805 154 1830 116M1690 220H1760M1690 250H1760" fill="none" stroke="{ink}" stroke-width="12"/>
    <g transform="translate(1890 0) rotate(180 150 150)">{marked}</g>
    </g>
    """
}

pub fn page(puzzle: Puzzle, grade: Grade) -> Page {
  Page {
    board: puzzle.board,
    grade,
    ink,
    background: "<rect width='100%' height='100%' fill='#fff'/>",
    picture: blank(puzzle),
    footer: lesson(),
    footer_height: 180,
  }
}

// Returns a whole SVG file.
pub fn draw(puzzle: Puzzle, grade: Grade, recipe: Str) -> Text {
  page(puzzle, grade).svg(recipe).xml()
}
