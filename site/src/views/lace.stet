// A finished banner with its trimmings.
import ../art/dye { Dye }
import ../art/outline
import ../rules/banner { Banner }

pub view Lace(banner: Banner, ...svg) {
  creases = banner.work.creases
  <svg viewBox={outline.banner_box(creases.width(), creases.height())} aria-hidden="true" ...>
    <path
      d={outline.banner(banner.work.sheet())}
      fill={Dye.of(banner.id).color}
      fill-rule="evenodd"
    />
  </svg>
}
