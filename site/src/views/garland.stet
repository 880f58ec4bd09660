// The string of finished banners across the top of the page.
import ../art/dye { Dye }
import ../art/outline
import ../rules/banner { Banner }
import ../saved
import ./lace { Lace }
import ./showcase

// The string dips between nails, with this many banners in each swag.
const banners_per_swag = 5

// Uncut flags fill out the string, so that it reaches across a wide window from the start.
const least_swags = 5

pub view Garland() {
  live swags = max(least_swags, saved.banners.size.ceil_div(banners_per_swag))

  <section
    class="garland"
    aria-label="Your string of {saved.banners.size.with_noun("banner", "banners")}"
  >
    for swag in 0..@swags {
      <div class="swag">
        <svg class="string" viewBox="0 0 2 1" preserveAspectRatio="none" aria-hidden="true">
          <path d="M0 0Q1 2 2 0"/>
        </svg>
        for peg in 0..banners_per_swag {
          index = swag * banners_per_swag + peg
          <div class="peg" style.--from-middle={peg - banners_per_swag / 2} style.--index={index}>
            if saved.banners.get(index) is some(banner) {
              <Hung banner={banner} key={banner.id}/>
            } else {
              <Uncut dye={Dye.nth(index)}/>
            }
          </div>
        }
      </div>
    }
  </section>
}

view Hung(banner: Banner) {
  <button class="plain hung" aria-label="See {banner.id.title()}" on.click={showcase.show(banner)}>
    <Lace class="flag" banner={banner}/>
  </button>
}

view Uncut(dye: Dye) {
  <svg class="flag uncut" viewBox={outline.banner_box(7, 5)} aria-hidden="true">
    <path d={outline.plain_banner(7, 5)} fill={dye.color} stroke={dye.color} fill-rule="evenodd"/>
  </svg>
}
