// The stall's book, open at its bookmark.
import icons { Icon }
import ../game
import ./bookmark
import ./front { Front }
import ./potter_page { PotterPage }

pub view Pages() {
  <nav aria-label="The book">
    <button class="plain" on.click={bookmark.close()}>
      <Icon name={icons.arrow_left}/>
      if game.today is none { "Back to the market" } else { "Back to noon" }
    </button>
    if bookmark.potter is not none {
      <button class="plain" on.click={bookmark.open_front()}>"All potters"</button>
    }
  </nav>
  if bookmark.potter is some(potter) {
    <PotterPage key={potter.name} potter={potter}/>
  } else {
    <Front/>
  }
}
