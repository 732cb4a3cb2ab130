// Lays out a set's sheets, or its keys, as one HTML document to print from a browser.
import markup
import ./board { Board }
import ./drawing { Page }
import ./series { Series }
import ./sheet
import ./storms

const style: Html = embed "handouts.html"

// A board with a longer side gets a page to itself.
const max_shared_side = 12

pub type Paper = a4 | letter
pub type PerPage = Int where it == 1 or it == 4, "has to be 1 or 4"

pub data Layout { paper: Paper, sheets_per_page: PerPage }

// A set, and how it's to be printed.
pub data Handouts { series: Series, layout: Layout }

// The equal places on a page.
data Grid { across: Int = 1, down: Int = 1 }

pub fn can_share_page(board: Board) -> Bool { max(board.width, board.height) <= max_shared_side }

fn Paper.style(self) -> Html {
  match self {
    :a4 => """
      <style>@page \{ size: A4 portrait } body \{ --paper-width: 210mm; --paper-height: 297mm }</style>
      """
    :letter => """
      <style>@page \{ size: letter portrait } body \{ --paper-width: 8.5in; --paper-height: 11in }</style>
      """
  }
}

fn Handouts.document(self, pictures: [Page], grid: Grid, recipe: Str) -> Text {
  seed = @series.plan.first_seed()
  var figures = List<Html>(), pages = List<Html>()
  for at, picture in pictures {
    figures.push("<figure>\n{picture.svg()}<figcaption>{seed}-{at + 1}</figcaption>\n</figure>\n")
  }

  for on_page in figures.chunks(grid.across * grid.down) {
    pages.push("<section>\n{Html.join(on_page)}</section>\n")
  }

  file: Html = """
    <!doctype html>
    <html data-options="{markup.attribute_text(recipe)}">
    <head>
    <meta charset="utf-8">
    {style}{@layout.paper.style()}
    </head>
    <body style="--across: {grid.across}; --down: {grid.down}">
    {pages}</body>
    </html>

    """

  file.into_text()
}

pub fn Handouts.sheets(self, recipe: Str) -> Text {
  pictures = @series.picks.map(pick => sheet.page(pick.made.puzzle, pick.made.grade))
  grid = if @layout.sheets_per_page == 4 { Grid { across: 2, down: 2 } } else { Grid {} }
  @document(pictures, grid, recipe)
}

pub fn Handouts.keys(self, recipe: Str) -> Text {
  var pictures = List<Page>()
  for at, pick in @series.picks {
    pictures.push(storms.page(pick.made.key, pick.made.grade, at + 1))
  }

  grid = if can_share_page(@series.plan.board) { Grid { across: 2, down: 3 } } else { Grid {} }
  @document(pictures, grid, recipe)
}
