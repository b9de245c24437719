// Makes drawn pages into files that a browser prints on whole A4 pages.
import markup

// Without this, a browser prints on a page of its own choosing, and the sheet runs on to a second.
const page_setup = `<?xml-stylesheet type="text/css" href="data:text/css,@page{size:A4;margin:0}"?>`

pub fn svg_file(page: Html) -> Text { "{page_setup}\n{page.xml()}" }

// The break comes between pages, since one after the last could print a blank page.
pub fn html_file(title: Str, pages: List<Html>) -> Text {
  document: Html = """
    <!doctype html>
    <html lang="en">
    <head>
    <meta charset="utf-8">
    <title>{title}</title>
    <style>
    @page \{ size: A4; margin: 0 }
    body \{ margin: 0 }
    svg \{ display: block; break-inside: avoid }
    svg + svg \{ break-before: page }
    @media screen \{ svg \{ margin: 5mm auto } }
    </style>
    </head>
    <body>
    {pages}</body>
    </html>

    """
  document.into_text()
}
