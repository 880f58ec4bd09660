// A banner as an SVG file, to print or to give to a cutting machine.
import markup
import ../rules/banner { Banner }
import ./dye { Dye }
import ./outline

pub fn svg_file(banner: Banner) -> Text {
  creases = banner.work.creases
  box = outline.banner_box(creases.width(), creases.height())
  path = outline.banner(banner.work.sheet())
  drawing: Html = """
    <svg xmlns="http://www.w3.org/2000/svg" viewBox="{box}">
      <title>{banner.id.title()}</title>
      <path fill="{Dye.of(banner.id).color}" fill-rule="evenodd" d="{path}"/>
    </svg>
    """

  drawing.text()
}
