// A finished banner at full size. It opens out from its folded packet, and then gets its trimmings.
import browser
import icons { Icon }
import widgets/dialog
import widgets/toasts
import ../art/dye { Dye }
import ../art/file { svg_file }
import ../game
import ../rules/banner { Banner }
import ./folding { Folding }
import ./lace { Lace }
import ./words

var shown: Banner? = none

pub fn show(banner: Banner) { @shown = banner }

// The player gets a moment to see their last snip before it's covered.
task celebrate {
  restart on game.just_finished

  banner = game.just_finished else return
  await sleep(700ms)
  @shown = banner
}

action copy_link(banner: Banner) {
  skip if running

  link = "{window.location.origin}{window.location.pathname}?banner={banner.id.slug()}"
  if await Clipboard.write(link) {
    toasts.show("Copied a link to this puzzle, uncut.", kind: :success)
  } else {
    toasts.show("This browser wouldn't copy the link.", kind: :error)
  }
}

fn download(banner: Banner) {
  Files.download(File([svg_file(banner)], "{banner.id.slug()}.svg"))
}

fn go_on() {
  @shown = none
  game.open_next()
}

pub view Showcase() {
  banner = @shown else return
  sheet = banner.work.sheet()

  <dialog.Dialog class="showcase" aria-label={banner.id.title()} on.close={@shown = none}>
    <button class="ghost icon close" aria-label="Close" on.click={@shown = none}>
      <Icon name={icons.x}/>
    </button>
    <h2>{banner.id.title()}</h2>
    <p>{words.handiwork(sheet)}</p>
    <div
      class="stage"
      style.--tissue={Dye.of(banner.id).color}
      style.--across={sheet.creases.width()}
      style.--down={sheet.creases.height()}
    >
      <Lace class="trimmed" banner={banner}/>
      <div class="untrimmed"><Folding sheet={sheet} motion={:opening}/></div>
    </div>
    <footer>
      <button on.click={download(banner)}><Icon name={icons.download}/>"Save as SVG"</button>
      <button on.click={copy_link(banner)}><Icon name={icons.link}/>"Copy link"</button>
      if game.is_solved {
        <button class="primary" autofocus on.click={go_on()}>"Cut another"</button>
      }
    </footer>
  </dialog.Dialog>
}
