// The stall's book, open at its bookmark.
import icons { Icon }
import ../game
import ./bookmark
import ./front { Front }
import ./ledger

pub view Pages() {
  <nav aria-label="The book">
    <button class="plain" on.click={bookmark.close()}>
      <Icon name={icons.arrow_left}/>
      if game.today is none { "Back to the market" } else { "Back to noon" }
    </button>
  </nav>
  <Front/>
}
